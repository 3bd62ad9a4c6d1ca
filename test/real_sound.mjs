#!/usr/bin/env node
// Plays a round of the built site in Chromium, and solves it from the samples that reach Web Audio.
// The page tests use a fake speaker, so this is what shows that the real one plays the right thing.
import assert from "node:assert/strict";
import { spawn, spawnSync } from "node:child_process";
import { once } from "node:events";
import fs from "node:fs";
import http from "node:http";
import os from "node:os";
import path from "node:path";
import { setTimeout as sleep } from "node:timers/promises";

const types = { ".html": "text/html", ".js": "text/javascript", ".svg": "image/svg+xml" };

function serveSite(request, response) {
  const { pathname } = new URL(request.url, "http://127.0.0.1");
  const file = path.join(process.env.SITE, pathname === "/" ? "index.html" : pathname);
  if (!fs.existsSync(file)) return response.writeHead(404).end();
  response.writeHead(200, { "content-type": types[path.extname(file)] ?? "text/plain" });
  response.end(fs.readFileSync(file));
}

// Returns a function that sends one DevTools command, and gives its result.
function connect(browser) {
  const waiting = new Map();
  let unread = "";
  browser.stdio[4].setEncoding("utf8").on("data", text => {
    const messages = (unread + text).split("\0");
    unread = messages.pop();
    for (const { id, result } of messages.map(it => JSON.parse(it))) waiting.get(id)?.(result);
  });
  return (method, params, sessionId) => new Promise(resolve => {
    const id = waiting.size + 1;
    waiting.set(id, resolve);
    browser.stdio[3].write(JSON.stringify({ id, method, params, sessionId }) + "\0");
  });
}

// This runs in the page. It notes each sound that starts, whether it's wired to the speakers, and
// whether the one before has been damped by then.
function eavesdrop() {
  window.sounds = [];
  const { connect } = AudioNode.prototype;
  AudioNode.prototype.connect = function (next) {
    this.next = next;
    return connect.call(this, next);
  };
  const { linearRampToValueAtTime } = AudioParam.prototype;
  AudioParam.prototype.linearRampToValueAtTime = function (value, time) {
    if (value === 0) this.silentAt = time;
    return linearRampToValueAtTime.call(this, value, time);
  };
  let lastVolume;
  const { start } = AudioBufferSourceNode.prototype;
  AudioBufferSourceNode.prototype.start = function (when) {
    const isWired = this.next?.next === this.context.destination;
    const isAlone = !lastVolume || lastVolume.silentAt <= when;
    lastVolume = this.next.gain;
    window.sounds.push({ samples: Array.from(this.buffer.getChannelData(0)), isWired, isAlone });
    window.audio = this.context;
    start.call(this, when);
  };
}

const dot = (a, b) => a.reduce((sum, x, i) => sum + x * b[i], 0);
const decibels = samples => 10 * Math.log10(dot(samples, samples));

// Whether a chord is these bells and nothing else, at any loudness.
function isMadeOf(chord, bells) {
  const mix = chord.map((_, i) => bells.reduce((sum, bell) => sum + bell[i], 0));
  return dot(chord, mix) / Math.sqrt(dot(chord, chord) * dot(mix, mix)) > 0.999;
}

async function playRound(send, address) {
  const { targetId } = await send("Target.createTarget", { url: "about:blank" });
  const { sessionId } = await send("Target.attachToTarget", { targetId, flatten: true });
  const tab = (method, params) => send(method, params, sessionId);
  const run = async expression =>
    (await tab("Runtime.evaluate", { expression, returnByValue: true, userGesture: true }))?.result.value;
  const until = async condition => { while (!(await run(condition))) await sleep(50); };
  const headline = `document.querySelector(".words h2")?.textContent`;
  const ring = place => run(`document.querySelectorAll(".ringer")[${place}].click()`);

  await tab("Page.enable");
  await tab("Page.addScriptToEvaluateOnNewDocument", { source: `(${eavesdrop})()` });
  await tab("Page.navigate", { url: address });
  await until(headline);
  await run(`document.querySelector(".primary").click()`);
  await until(`${headline} === "Which bell was missing?" && audio.state === "running"`);
  for (const place of [0, 1, 2]) await ring(place);
  await until("sounds.length === 5");

  const sounds = await run("sounds");
  assert(sounds.every(sound => sound.isWired), "a sound doesn't reach the speakers");
  assert(sounds.every(sound => sound.isAlone), "a sound rings on into the next");
  const [first, second, ...bells] = sounds.map(sound => sound.samples);
  assert(isMadeOf(first, bells), "the first chord isn't the bells on the stage");
  assert(Math.abs(decibels(first) - decibels(second)) > 0.99, "the loudness wasn't varied");
  const silent = [0, 1, 2].filter(place => isMadeOf(second, bells.toSpliced(place, 1)));
  assert.equal(silent.length, 1, "the second chord isn't the first less one bell");

  await ring(silent[0]);
  await run(`document.querySelector(".primary").click()`);
  await until(`document.querySelector(".wilfred") !== null`);
  assert.match(await run(headline), /^Yes/);
}

const chromium = [process.env.CHROME_PATH, process.env.CHROME, "chromium", "google-chrome"]
  .find(name => name && spawnSync(name, ["--version"]).status === 0);
if (!chromium) {
  fs.writeFileSync(process.env.SKIP_FILE, "Chromium isn't installed.");
  process.exit(0);
}

const server = http.createServer(serveSite).listen(0, "127.0.0.1");
await once(server, "listening");
const profile = fs.mkdtempSync(path.join(os.tmpdir(), "handbell-"));
const flags = ["--headless", "--mute-audio", "--remote-debugging-pipe", `--user-data-dir=${profile}`];

// Chromium won't start its sandbox as root. It loads nothing but this site.
if (process.getuid?.() === 0) flags.push("--no-sandbox");
const browser = spawn(chromium, flags, { stdio: ["ignore", "ignore", "ignore", "pipe", "pipe"] });
const closed = once(browser, "exit");
const deadline = sleep(55_000, null, { ref: false }).then(() => assert.fail("the round took too long"));
try {
  await Promise.race([playRound(connect(browser), `http://127.0.0.1:${server.address().port}/`), deadline]);
} finally {
  browser.kill();
  await closed;
  server.close();
  fs.rmSync(profile, { recursive: true, force: true, maxRetries: 10 });
}
