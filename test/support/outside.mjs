// Runs in the page, and asks the script for what a page can't do to itself.

const ask = (...request) => fetch("/", { method: "POST", body: JSON.stringify(request) });

export const devTools = (method, params) => ask("devTools", method, params);

// For the site's own files, the server can "drop" the connection, "hang", or answer with a status.
// With no fault, it answers new requests.
export const setFault = (fault) => ask("setFault", fault);

// The requests that have hung go on as new ones would.
export const release = () => ask("release");
