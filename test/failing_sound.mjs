#!/usr/bin/env node
// Makes Web Audio throw in the built site, and sees that the round can still be played. That's a
// panic in the page, which a page test can't go on from.
import assert from "node:assert/strict";
import { withSite } from "./support/chromium.mjs";

// This runs in the page, and adds `playWithFault`. It runs the clock ten times as fast.
function prepare({ bells, chooseFirstLevel, press }) {
  const { setTimeout } = window, now = performance.now.bind(performance);
  window.setTimeout = (run, delay = 0) => setTimeout(run, delay / 10);
  performance.now = () => 10 * now();

  const pause = () => new Promise(resolve => setTimeout(resolve, 10));
  const shows = text => document.body.innerText.includes(text);

  async function waitFor(text) {
    for (let tries = 0; !shows(text); tries++) {
      if (tries === 1000) throw new Error(`"${text}" never came:\n${document.body.innerText}`);
      await pause();
    }
  }

  // Has one of the browser's functions throw, just once, after it has worked `successes` times.
  // Returns a promise of that moment.
  function breakOnce(path, successes) {
    const { promise, resolve } = Promise.withResolvers();
    const [type, method] = path.split(".");
    const [owner, name] = method ? [window[type].prototype, method] : [window, type];
    const original = owner[name];
    const trap = use => (...args) => {
      if (successes-- > 0) return use(...args);
      owner[name] = original;
      resolve();
      throw new DOMException(`${path} failed`, "NotSupportedError");
    };
    owner[name] = new Proxy(original, { apply: trap(Reflect.apply), construct: trap(Reflect.construct) });
    return promise;
  }

  async function leaveOnceAnswered() {
    await waitFor("Next chord");
    await press("Start over");
    await press("Leave");
    await waitFor("Start the rehearsal");
  }

  window.playWithFault = async (path, successes, notice) => {
    await Promise.all([breakOnce(path, successes), press("Start the rehearsal")]);
    if (notice) await waitFor(notice);

    // A panic in the first chord undoes the press that started it.
    if (shows("Start the rehearsal")) await press("Start the rehearsal");

    await waitFor("Which bell was missing?");
    await press(`Ring ${bells()[0]}`);
    await press(`${bells()[0]} was missing`);
    await leaveOnceAnswered();
  };

  // Breaks the ring that follows an answer. Returns how many answers were saved for that round.
  window.answerWithFault = async path => {
    const count = () => JSON.parse(localStorage.notebook).marks.flat().length;
    const before = count();

    // The first level's record is nearly full by now, and a full one wouldn't grow.
    chooseFirstLevel("shaded");
    await press("Start the rehearsal");
    await waitFor("Which bell was missing?");

    // With every bell rung, the missing one has something to damp, whichever it is.
    for (const bell of bells()) await press(`Ring ${bell}`);
    const answerLabel = `${bells().at(-1)} was missing`;
    await Promise.all([breakOnce(path, 0), press(answerLabel)]);

    // The panic undoes the answer, so it's given again.
    if (!shows("Next chord")) await press(answerLabel);
    await leaveOnceAnswered();
    return count() - before;
  };
}

// What a strike calls, and how many times. Only one that follows another has anything to damp.
const strikeCalls = [
  ["BaseAudioContext.createBuffer", 1],
  ["AudioBuffer.copyToChannel", 1],
  ["AudioBufferSourceNode", 1],
  ["GainNode", 1],
  ["AudioNode.connect", 2],
  ["AudioBufferSourceNode.start", 1],
];
const dampingCalls = ["AudioParam.setValueAtTime", "AudioParam.linearRampToValueAtTime"];

await withSite({ prepare, seconds: 120 }, async ({ run }) => {
  const play = (...fault) => run(`playWithFault(...${JSON.stringify(fault)})`);

  // The page keeps its context once it has one, so this comes first.
  await play("AudioContext", 0, "This browser can't play sound");

  for (const [path, count] of strikeCalls) {
    for (let call = 0; call < 2 * count; call++) await play(path, call);
  }

  for (const path of dampingCalls) await play(path, 0);

  for (const path of [...strikeCalls.map(([path]) => path), ...dampingCalls]) {
    assert.equal(await run(`answerWithFault("${path}")`), 1, `answers saved when ${path} fails`);
  }
});
