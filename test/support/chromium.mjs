// Opens the built site in Chromium, for the scripts in test/.
import assert from "node:assert/strict";
import { spawn, spawnSync } from "node:child_process";
import { once } from "node:events";
import fs from "node:fs";
import http from "node:http";
import os from "node:os";
import path from "node:path";
import { setTimeout as sleep } from "node:timers/promises";
import { pageTools } from "./page_tools.mjs";

const types = { ".html": "text/html", ".js": "text/javascript", ".svg": "image/svg+xml" };

function serveSite(request, response) {
  const { pathname } = new URL(request.url, "http://127.0.0.1");
  const file = path.join(process.env.SITE, pathname === "/" ? "index.html" : pathname);
  if (!fs.existsSync(file)) return response.writeHead(404).end();
  response.writeHead(200, { "content-type": types[path.extname(file)] ?? "text/plain" });
  response.end(fs.readFileSync(file));
}

// Returns a function that sends one DevTools command, and gives its result.
function connect(browser) {
  const waiting = new Map();
  let unread = "";
  browser.stdio[4].setEncoding("utf8").on("data", text => {
    const messages = (unread + text).split("\0");
    unread = messages.pop();
    for (const { id, result } of messages.map(it => JSON.parse(it))) waiting.get(id)?.(result);
  });
  return (method, params, sessionId) => new Promise(resolve => {
    const id = waiting.size + 1;
    waiting.set(id, resolve);
    browser.stdio[3].write(JSON.stringify({ id, method, params, sessionId }) + "\0");
  });
}

// Opens a tab that calls `prepare` with the page tools, before the site's own code runs. Returns a
// function that works out an expression there, one that waits for a condition, and one that sends
// it a DevTools command.
async function openTab(send, address, prepare) {
  const { targetId } = await send("Target.createTarget", { url: "about:blank" });
  const { sessionId } = await send("Target.attachToTarget", { targetId, flatten: true });
  const tab = (method, params) => send(method, params, sessionId);
  const run = async expression => {
    const options = { returnByValue: true, userGesture: true, awaitPromise: true };
    const reply = await tab("Runtime.evaluate", { expression, ...options });
    if (reply?.exceptionDetails) assert.fail(reply.exceptionDetails.exception.description);
    return reply?.result.value;
  };
  const until = async condition => { while (!(await run(condition))) await sleep(50); };

  await tab("Page.enable");
  await tab("Page.addScriptToEvaluateOnNewDocument", { source: `(${prepare})((${pageTools})())` });
  await tab("Page.navigate", { url: address });
  await until(`document.querySelector(".words h2") !== null`);
  return { run, until, send: tab };
}

// Calls `play` with a tab that shows the first screen, and fails if that takes over `seconds`.
export async function withSite({ prepare, seconds }, play) {
  const chromium = [process.env.CHROME_PATH, process.env.CHROME, "chromium", "google-chrome"]
    .find(name => name && spawnSync(name, ["--version"]).status === 0);
  if (!chromium) {
    fs.writeFileSync(process.env.SKIP_FILE, "Chromium isn't installed.");
    process.exit(0);
  }

  const server = http.createServer(serveSite).listen(0, "127.0.0.1");
  await once(server, "listening");
  const profile = fs.mkdtempSync(path.join(os.tmpdir(), "handbell-"));
  const flags = ["--headless", "--mute-audio", "--remote-debugging-pipe", `--user-data-dir=${profile}`];

  // Chromium won't start its sandbox as root. It loads nothing but this site.
  if (process.getuid?.() === 0) flags.push("--no-sandbox");
  const browser = spawn(chromium, flags, { stdio: ["ignore", "ignore", "pipe", "pipe", "pipe"] });

  // Its helpers outlive it for a moment, and go on writing to the profile. They share its standard
  // error, so that closes only once they've all gone.
  browser.stderr.resume();
  const closed = once(browser, "close");
  const deadline = sleep(1000 * seconds, null, { ref: false })
    .then(() => assert.fail("the script took too long"));
  try {
    const address = `http://127.0.0.1:${server.address().port}/`;
    await Promise.race([openTab(connect(browser), address, prepare).then(play), deadline]);
  } finally {
    browser.kill();
    await closed;
    server.close();
    fs.rmSync(profile, { recursive: true, force: true, maxRetries: 10 });
  }
}
