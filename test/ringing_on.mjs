#!/usr/bin/env node
// Records all that comes out of the built site's speakers, and compares it, sample by sample, with a
// sum of the bells as each sounds alone. It also watches the swings, which a page test can't see.
import assert from "node:assert/strict";
import { withSite } from "./support/chromium.mjs";

// This runs in the page. It sends the sound to a tape, and runs that and the timers by one clock.
function prepare({ fakeClock, press }) {
  const perMs = 44.1, sceneMs = 4500, fadeMs = 30;
  const samples = ms => Math.round(ms * perMs);

  const clock = fakeClock();
  const tape = new OfflineAudioContext(1, samples(25 * sceneMs), samples(1000));
  Object.defineProperties(tape, {
    currentTime: { get: () => clock.now() / 1000 },
    state: { value: "running" },
  });
  window.AudioContext = function () { return tape; };

  // Swings go by the real clock, so they're paused, or one could end on a slow machine.
  function swings() {
    const all = document.getAnimations().filter(animation => animation.effect.target.matches(".arm"));
    for (const swing of all) swing.pause();
    return all;
  }

  // Returns the labels of the ringers whose swings began with this press.
  async function swungBy(label) {
    const before = swings();
    await press(label);
    const begun = swings().filter(swing => !before.includes(swing));
    return begun.map(swing => swing.effect.target.closest(".ringer").ariaLabel);
  }

  // Presses each button at its time, and returns when the scene began.
  window.playScene = async presses => {
    const began = clock.now();
    const waitUntil = ms => clock.wait(began + ms - clock.now());
    for (const [at, label] of Object.entries(presses)) {
      await waitUntil(Number(at));
      const swung = (await swungBy(label)).join();
      if (label.startsWith("Ring") && swung !== label) throw new Error(`${label} swung [${swung}]`);
    }

    await waitUntil(sceneMs);
    return began;
  };

  // Returns the greatest sample of a scene, and its greatest difference from the sum that's expected.
  let output;
  window.compareScene = async (began, rings, solos) => {
    output ??= (await tape.startRendering()).getChannelData(0);
    let peak = 0, error = 0;
    for (let i = 0; i < samples(sceneMs); i++) {
      let sum = 0;
      for (const [name, struck, damped = Infinity] of rings) {
        const volume = Math.min(Math.max(1 - (i - samples(damped)) / samples(fadeMs), 0), 1);
        if (i >= samples(struck)) sum += volume * output[samples(solos[name] - struck) + i];
      }

      const sample = output[samples(began) + i];
      peak = Math.max(peak, Math.abs(sample));
      error = Math.max(error, Math.abs(sample - sum));
    }

    return { peak, error };
  };

  localStorage.notebook = JSON.stringify({ missed: [{ pitches: [65, 67, 75, 84] }] });
}

await withSite({ prepare, seconds: 120 }, async ({ run }) => {
  const call = (name, ...args) => run(`${name}(...${JSON.stringify(args)})`);
  const play = presses => call("playScene", presses);

  const solos = {}, scenes = [];
  async function recordSolos(...names) {
    for (const name of names) solos[name] = await play({ 0: `Ring ${name}` });
  }

  // Times are in milliseconds. A ring is a bell, when it's struck, and when it's damped, if it is.
  const scene = async (presses, rings) => scenes.push({ presses, rings, began: await play(presses) });

  await recordSolos("C4", "E5", "G5", "B5");
  await scene({ 0: "Ring C4", 500: "Ring G5" }, [["C4", 0], ["G5", 500]]);
  await scene(
    { 0: "Ring C4", 200: "Ring E5", 400: "Ring G5", 600: "Ring B5" },
    [["C4", 0, 600], ["E5", 200], ["G5", 400], ["B5", 600]],
  );
  await scene(
    { 0: "Ring C4", 200: "Ring E5", 400: "Ring G5", 600: "Ring C4", 800: "Ring B5" },
    [["C4", 0, 600], ["E5", 200, 800], ["G5", 400], ["C4", 600], ["B5", 800]],
  );
  await scene(
    { 0: "Ring C4", 1000: "Ring E5", 1500: "Ring G5", 2000: "Ring B5" },
    [["C4", 0], ["E5", 1000], ["G5", 1500], ["B5", 2000]],
  );

  // These come faster than a bell can be damped. Two of them are rows of the ranking.
  await scene(
    { 0: "Ring C4", 10: "C4, 48% covered", 20: "E5, 40% covered", 30: "Ring G5", 40: "Ring B5" },
    [["C4", 0, 10], ["C4", 10, 40], ["E5", 20], ["G5", 30], ["B5", 40]],
  );

  await play({ 0: "Practice missed chords (1)" });
  await recordSolos("F4", "C6");
  const bothStop = [["F4", 0, 600], ["C6", 300, 600]];
  await scene({ 0: "Ring F4", 300: "Ring C6", 600: "Start over" }, bothStop);

  await play({ 0: "Practice missed chords (1)" });
  await play({ 0: "Ring E♭5", 500: "E♭5 was missing" });
  await scene({ 0: "F4, 47% covered", 300: "C6, 49% covered", 600: "See how you did" }, bothStop);

  await play({ 0: "Review chord 1" });
  await scene({ 0: "F4, 47% covered", 300: "C6, 49% covered", 600: "Close" }, bothStop);

  for (const { presses, rings, began } of scenes) {
    const { peak, error } = await call("compareScene", began, rings, solos);
    assert(peak > 0.2 && peak < 0.9, `${JSON.stringify(presses)} peaks at ${peak}`);
    assert(error < 0.0001, `${JSON.stringify(presses)} is off by ${error}`);
  }
});
