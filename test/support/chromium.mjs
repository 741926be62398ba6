// Serves the built site on the loopback address, and opens it in Chromium.
import { spawn } from "node:child_process";
import { existsSync, mkdtempSync, readFileSync, rmSync } from "node:fs";
import { createServer } from "node:http";
import { tmpdir } from "node:os";
import { extname, join } from "node:path";
import { setTimeout as sleep } from "node:timers/promises";

const types = { ".html": "text/html", ".css": "text/css", ".js": "text/javascript", ".svg": "image/svg+xml" };

function serve(site) {
  const server = createServer((request, response) => {
    const file = join(site, request.url === "/" ? "index.html" : request.url);
    if (!existsSync(file)) return response.writeHead(404).end();
    response.writeHead(200, { "content-type": types[extname(file)] ?? "text/plain" }).end(readFileSync(file));
  });
  return new Promise(resolve => server.listen(0, "127.0.0.1", () => resolve(server)));
}

function connect(browser) {
  const waiting = new Map();
  let lastId = 0, unread = "";
  browser.on("close", () => waiting.forEach(settle => settle(null, { message: "Chromium has closed." })));
  browser.stdio[4].setEncoding("utf8").on("data", chunk => {
    const messages = (unread + chunk).split("\0");
    unread = messages.pop();
    for (const { id, result, error } of messages.map(message => JSON.parse(message))) {
      waiting.get(id)?.(result, error);
    }
  });
  return (method, params, sessionId) => new Promise((resolve, reject) => {
    waiting.set(++lastId, (result, error) => error ? reject(new Error(error.message)) : resolve(result));
    browser.stdio[3].write(JSON.stringify({ id: lastId, method, params, sessionId }) + "\0");
  });
}

// The page's clock starts on Monday 1 March 2027, as it does in the other tests.
const setClock = `{
  const realNow = Date.now, skew = Date.UTC(2027, 2, 1, 9) - realNow();
  Date.now = () => realNow() + skew;
}`;

export async function withTab(site, use) {
  const server = await serve(site), profile = mkdtempSync(join(tmpdir(), "cover-sheet-"));
  // Its sandbox can't start as root, and it opens only this site.
  const flags = ["--headless", "--no-sandbox", "--remote-debugging-pipe", `--user-data-dir=${profile}`];
  const browser = spawn(process.env.CHROME ?? process.env.CHROME_PATH ?? "chromium", flags, {
    env: { ...process.env, TZ: "UTC" },
    stdio: ["ignore", "ignore", "ignore", "pipe", "pipe"],
  });
  const exited = new Promise(resolve => browser.on("close", resolve));
  const call = connect(browser);
  try {
    const { targetId } = await call("Target.createTarget", { url: "about:blank" });
    const { sessionId } = await call("Target.attachToTarget", { targetId, flatten: true });
    const send = (method, params) => call(method, params, sessionId);
    const run = async expression => {
      const { result, exceptionDetails } = await send("Runtime.evaluate", { expression, returnByValue: true, awaitPromise: true });
      if (exceptionDetails) throw new Error(result.description);
      return result.value;
    };
    const waitFor = async selector => {
      const deadline = Date.now() + 30_000;
      while (!await run(`document.querySelector(${JSON.stringify(selector)}) !== null`)) {
        if (Date.now() > deadline) throw new Error(`Nothing matches ${selector}.`);
        await sleep(20);
      }
    };
    await send("Page.enable");
    await send("Page.addScriptToEvaluateOnNewDocument", { source: setClock });
    await send("Page.navigate", { url: `http://127.0.0.1:${server.address().port}/` });
    await use({ send, run, waitFor });
  } finally {
    call("Browser.close").catch(() => {});
    await exited;
    server.close();
    rmSync(profile, { recursive: true, force: true, maxRetries: 5 });
  }
}
