// Runs in the page, and asks the script for what a page can't do to itself.

const ask = (...request) => fetch("/", { method: "POST", body: JSON.stringify(request) });

export const devTools = (method, params) => ask("devTools", method, params);
