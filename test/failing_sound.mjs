#!/usr/bin/env node
// Makes Web Audio throw in the built site, and sees that the round can still be played. That's a
// panic in the page, which a page test can't go on from.
import { withSite } from "./support/chromium.mjs";

// This runs in the page, and adds `playWithFault`. It runs the clock ten times as fast.
function prepare() {
  const { setTimeout } = window, now = performance.now.bind(performance);
  window.setTimeout = (run, delay = 0) => setTimeout(run, delay / 10);
  performance.now = () => 10 * now();

  const pause = () => new Promise(resolve => setTimeout(resolve, 10));
  const shows = text => document.body.innerText.includes(text);

  async function press(label) {
    const buttons = [...document.querySelectorAll("button")];
    buttons.find(it => (it.ariaLabel ?? it.textContent).includes(label)).click();
    await pause();
  }

  async function waitFor(text) {
    for (let tries = 0; !shows(text); tries++) {
      if (tries === 1000) throw new Error(`"${text}" never came:\n${document.body.innerText}`);
      await pause();
    }
  }

  // Has one of the browser's functions throw, just once, after it has worked `successes` times.
  function breakOnce(path, successes) {
    const [type, method] = path.split(".");
    const [owner, name] = method ? [window[type].prototype, method] : [window, type];
    const original = owner[name];
    const trap = use => (...args) => {
      if (successes-- > 0) return use(...args);
      owner[name] = original;
      throw new DOMException(`${path} failed`, "NotSupportedError");
    };
    owner[name] = new Proxy(original, { apply: trap(Reflect.apply), construct: trap(Reflect.construct) });
  }

  window.playWithFault = async (path, successes) => {
    breakOnce(path, successes);
    await press("Start the rehearsal");
    await waitFor("Something went wrong");
    await press("Dismiss");

    await waitFor("Which bell was missing?");
    await press("Ring ");
    await press("was missing");
    await waitFor("Next chord");
  };
}

await withSite({ prepare, seconds: 120 }, async ({ run }) => {
  await run(`playWithFault("BaseAudioContext.createBuffer", 1)`);
});
