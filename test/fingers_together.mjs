#!/usr/bin/env node
// Lands and lifts several fingers in the same instant, and taps just before and after a scroll. A
// page test can't be that quick.
import assert from "node:assert/strict";
import { setTimeout as sleep } from "node:timers/promises";
import { withSite } from "./support/chromium.mjs";

// This runs in the page, and counts the strikes.
function prepare() {
  window.strikes = 0;
  const { start } = AudioBufferSourceNode.prototype;
  AudioBufferSourceNode.prototype.start = function (when) {
    window.strikes += 1;
    start.call(this, when);
  };
}

await withSite({ prepare, seconds: 55 }, async ({ run, send }) => {
  const phone = { width: 390, height: 844, deviceScaleFactor: 1, mobile: true };
  await send("Emulation.setDeviceMetricsOverride", phone);
  await send("Emulation.setTouchEmulationEnabled", { enabled: true, maxTouchPoints: 5 });
  const spots = await run(`[...document.querySelectorAll(".ringer")].map((ringer, id) => {
    const box = ringer.getBoundingClientRect();
    return { id, x: box.x + box.width / 2, y: box.y + box.height / 2 };
  })`);

  for (const places of [[0, 2], [1], [1, 3, 4], [0, 1, 2, 3]]) {
    await run("strikes = 0");
    await send("Input.dispatchTouchEvent", { type: "touchStart", touchPoints: places.map(i => spots[i]) });
    await send("Input.dispatchTouchEvent", { type: "touchEnd", touchPoints: [] });

    // That's long enough for a click to follow, and strike a bell a second time.
    await sleep(500);
    assert.equal(await run("strikes"), places.length, `strikes by fingers on bells ${places}`);
    const chosen = await run(`[...document.querySelectorAll(".ringer")].findIndex(it => it.ariaPressed === "true")`);
    assert(places.includes(chosen), `bell ${chosen} was chosen by fingers on bells ${places}`);
  }

  // Each row of the ranking is scrolled to the same spot, so the taps look like a double tap.
  await run("strikes = 0");
  for (const place of [0, 1, 2]) {
    const row = `document.querySelectorAll(".omissions button")[${place}]`;
    await run(`scrollBy(0, ${row}.getBoundingClientRect().y - 760), new Promise(requestAnimationFrame)`);
    await send("Input.dispatchTouchEvent", { type: "touchStart", touchPoints: [{ x: 100, y: 780 }] });
    await send("Input.dispatchTouchEvent", { type: "touchEnd", touchPoints: [] });
    await sleep(80);
  }

  await sleep(500);
  assert.equal(await run("strikes"), 3, "strikes by quick taps on three rows of the ranking");
});
