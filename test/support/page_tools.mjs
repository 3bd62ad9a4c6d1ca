// The tools that the scripts use inside the page. This function is sent there as text, so it can't
// use anything outside itself. `withSite` passes what it returns to a script's `prepare`.
export function pageTools() {
  const all = selector => [...document.querySelectorAll(selector)];

  // Lets the page finish drawing, and takes no time by any clock.
  async function settle() {
    for (let turn = 0; turn < 20; turn++) await null;
  }

  // Clicks the button that has this as its whole label.
  async function press(label) {
    const button = all("button").find(it => (it.ariaLabel ?? it.textContent.trim()) === label);
    if (!button) throw new Error(`no button says "${label}":\n${document.body.innerText}`);
    button.click();
    await settle();
  }

  // A browser sends both of these events when a person chooses.
  function chooseFirstLevel(level) {
    const select = document.querySelector("select");
    select.value = level;
    for (const type of ["input", "change"]) select.dispatchEvent(new Event(type, { bubbles: true }));
  }

  // Stops the page's clock, which then moves only in `wait`. Times are in milliseconds.
  function fakeClock() {
    let now = 0, timerCount = 0;
    const timers = new Map();
    performance.now = () => now;
    window.clearTimeout = window.cancelAnimationFrame = id => timers.delete(id);
    window.requestAnimationFrame = run => setTimeout(() => run(now), 16);
    window.setTimeout = (run, delay = 0) => {
      timers.set(++timerCount, { run, due: now + delay });
      return timerCount;
    };

    async function wait(ms, afterEachTimer = () => {}) {
      const end = now + ms;
      for (;;) {
        const [id, timer] = [...timers].sort((a, b) => a[1].due - b[1].due)[0] ?? [];
        if (!timer || timer.due > end) break;
        timers.delete(id);
        now = timer.due;
        timer.run();
        await settle();
        afterEachTimer();
      }

      now = end;
    }

    return { now: () => now, wait };
  }

  // The names of the bells on the stage, from low to high.
  const bells = () => all(".ringer .name").map(name => name.textContent);

  return { all, bells, chooseFirstLevel, fakeClock, press, settle };
}
