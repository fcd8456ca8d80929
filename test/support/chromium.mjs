// Serves the built site, and opens it in a Chromium that runs on the real clock.
import { spawn } from "node:child_process";
import { once } from "node:events";
import { mkdtemp, readFile, rm } from "node:fs/promises";
import { createServer } from "node:http";
import { tmpdir } from "node:os";
import { dirname, extname, join } from "node:path";
import { json } from "node:stream/consumers";

const types = { ".html": "text/html", ".js": "text/javascript", ".mjs": "text/javascript" };

// The page can also import the files in this folder, from /support/, and ask for what outside.mjs offers.
async function serve(site, outside, isMissing) {
  let fault;
  const held = [];
  outside.setFault = (next) => (fault = next);
  outside.release = () => held.splice(0).forEach((carryOn) => carryOn());

  const server = createServer(async (request, response) => {
    const path = request.url === "/" ? "/index.html" : new URL(request.url, "file:").pathname;
    if (request.method === "POST") {
      const [name, ...values] = await json(request);
      await outside[name](...values);
      return response.end();
    }

    const isSupport = path.startsWith("/support/");
    if (!isSupport) {
      if (isMissing(path)) return response.writeHead(404).end();
      if (fault === "hang") await new Promise((carryOn) => held.push(carryOn));
      if (fault === "drop") return request.socket.destroy();
      if (typeof fault === "number") return response.writeHead(fault).end();
    }

    const body = await readFile(join(isSupport ? dirname(import.meta.dirname) : site, path)).catch(() => null);
    response.writeHead(body ? 200 : 404, { "content-type": types[extname(path)] ?? "text/plain" });
    response.end(body);
  });
  await once(server.listen(0, "127.0.0.1"), "listening");
  return server;
}

// Returns a function that sends one DevTools command, and waits for its answer.
function connect(browser) {
  const waiting = [];
  let unread = "";
  browser.stdio[4].setEncoding("utf8").on("data", (text) => {
    const messages = (unread + text).split("\0");
    unread = messages.pop();
    for (const { id, result } of messages.map((message) => JSON.parse(message))) waiting[id]?.(result);
  });
  return (method, params, sessionId) =>
    new Promise((resolve) => {
      const id = waiting.push(resolve) - 1;
      browser.stdio[3].write(JSON.stringify({ id, method, params, sessionId }) + "\0");
    });
}

// Calls a function inside the page, and gives its result.
export const runInPage = (steps, ...values) => runInPageWithout(() => false, steps, ...values);

// The same, but from the start the server answers 404 for each path that `isMissing` picks.
export async function runInPageWithout(isMissing, steps, ...values) {
  const outside = {};
  const server = await serve(process.env.SITE, outside, isMissing);
  const profile = await mkdtemp(join(tmpdir(), "engine-"));
  const browser = spawn(
    process.env.CHROME_PATH ?? process.env.CHROME ?? "chromium",
    ["--headless", "--no-sandbox", "--mute-audio", "--remote-debugging-pipe", `--user-data-dir=${profile}`],
    { stdio: ["ignore", "ignore", "ignore", "pipe", "pipe"], timeout: 120_000 },
  );
  server.unref();
  const send = connect(browser);
  try {
    await send("Browser.setDownloadBehavior", { behavior: "deny" });
    const { targetId } = await send("Target.createTarget", { url: "about:blank" });
    const { sessionId } = await send("Target.attachToTarget", { targetId, flatten: true });
    outside.devTools = (method, params) => send(method, params, sessionId);
    await send("Page.navigate", { url: `http://127.0.0.1:${server.address().port}/` }, sessionId);
    const expression = `(${steps})(...${JSON.stringify(values)})`;
    const call = { expression, awaitPromise: true, returnByValue: true, userGesture: true };
    const { result, exceptionDetails } = await send("Runtime.evaluate", call, sessionId);
    if (exceptionDetails) throw new Error(exceptionDetails.exception.description);
    return result.value;
  } finally {
    send("Browser.close");
    await once(browser, "exit");
    await rm(profile, { recursive: true, force: true, maxRetries: 10 });
  }
}
