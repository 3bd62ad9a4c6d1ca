#!/usr/bin/env node
// Two rounds that differ only in their missing bell have to look the same until the answer is given.
// This plays the built site until it has met such twins at every level, and compares their whole
// documents, moment by moment. A page test could only ask about the attributes that it names.
import assert from "node:assert/strict";
import { withSite } from "./support/chromium.mjs";

// This runs in the page, and adds `findTwins`. It takes away the sound and takes over the clock, so
// that a round is over in a moment, and it makes the random numbers the same on each run.
function prepare({ all, bells, chooseFirstLevel, fakeClock, press, settle }) {
  delete window.AudioContext;
  const clock = fakeClock();

  let seed = 1;
  crypto.getRandomValues = words => {
    for (let i = 0; i < words.length; i++) {
      seed ^= seed << 13;
      seed ^= seed >>> 17;
      words[i] = seed ^= seed << 5;
    }

    return words;
  };

  const notes = ["C", "C♯", "D", "E♭", "E", "F", "F♯", "G", "A♭", "A", "B♭", "B"];
  const pitchOf = name => notes.indexOf(name.slice(0, -1)) + 12 * (Number(name.at(-1)) + 1);

  // Twin second rounds follow different first chords, whose pitches are in the saved list.
  let firstMiss;

  // What the page has shown and kept since the round began, after each press and each timer.
  let moments = [], began = 0;
  function look() {
    const focus = all("*").indexOf(document.activeElement);
    const stored = JSON.stringify([location.href, localStorage, sessionStorage]);
    const kept = firstMiss ? stored.replace(firstMiss, "the first chord") : stored;
    const time = clock.now() - began;
    moments.push(`${time} ms, focus ${focus}, ${kept} ${document.documentElement.outerHTML}`);
  }

  async function pressAndWatch(label, ms = 0) {
    await press(label);
    look();
    await clock.wait(ms, look);
  }

  async function beginRound(label) {
    [moments, began] = [[], clock.now()];
    await pressAndWatch(label, 5000);
  }

  // Answers with the highest bell, and returns the one that was missing.
  async function answer() {
    await pressAndWatch(`Ring ${bells().at(-1)}`);
    await pressAndWatch(`${bells().at(-1)} was missing`, 1000);
    return document.querySelector(".ringer:has(.wilfred) .name").textContent;
  }

  async function tryEverything() {
    for (const replay of ["Hear both", "First chord", "Second chord"]) {
      await pressAndWatch(replay, 5000);
    }

    await pressAndWatch("How it works");
    await pressAndWatch("Close");
    for (const bell of bells()) {
      await pressAndWatch(`Ring ${bell}`, 2500);
      await pressAndWatch("Second chord", 500);
    }

    await pressAndWatch("Hear both", 5000);
    return [...moments];
  }

  // Puts this in place of the saved list and record, as another tab would.
  async function save(notebook) {
    localStorage.notebook = JSON.stringify(notebook);
    dispatchEvent(new StorageEvent("storage", { key: "notebook", storageArea: localStorage }));
    await settle();
    look();
  }

  async function startRehearsal(level) {
    await save({});
    chooseFirstLevel(level);
    await beginRound("Start the rehearsal");
  }

  async function leave() {
    await pressAndWatch("Start over", 500);
    if (document.querySelector("dialog[open]")) await pressAndWatch("Leave", 500);
  }

  // The documents are large, so this keeps just the first tag at which two rounds part.
  function compare(one, other) {
    const [ours, theirs] = [one, other].map(round => [...round.moments.join("").split(/(?=<)/), ""]);
    const at = ours.findIndex((tag, i) => tag !== theirs[i]);
    return {
      title: `${one.chord}, without ${one.missing} and without ${other.missing}`,
      difference: at < 0 ? [] : [ours[at], theirs[at]],
      headlines: [...new Set(one.moments.map(moment => moment.match(/<h2[^>]*>([^<]*)/)[1]))],
    };
  }

  // Plays the first 30 chords that come up, and then only those that come up again. A second round
  // counts only after a miss, so that twins have the same score.
  window.findTwins = async ({ level, isSecondRound, count }) => {
    const played = new Map(), twins = [];
    for (; twins.length < count; await leave()) {
      await startRehearsal(level);
      firstMiss = undefined;
      if (isSecondRound) {
        if ((await answer()) === bells().at(-1)) continue;
        firstMiss = JSON.stringify(bells().map(pitchOf));
        await beginRound("Next chord");
      }

      const chord = bells().join(" "), earlier = played.get(chord);
      if (!earlier && played.size >= 30) continue;
      const round = { chord, moments: await tryEverything(), missing: await answer() };
      if (earlier && earlier.missing !== round.missing) twins.push(compare(earlier, round));
      played.set(chord, round);
    }

    return twins;
  };

  // Practices a chord that was missed at this level, first or second, until its bell has changed.
  window.findPracticeTwins = async ({ level, isSecondRound }) => {
    firstMiss = undefined;
    await startRehearsal(level);
    const chord = bells().join(" "), listed = { pitches: bells().map(pitchOf) };
    await leave();

    // The highest bell of F4 G4 E♭5 C6 is never missing, so that round is always a miss.
    const missed = isSecondRound ? [{ pitches: [65, 67, 75, 84] }, listed] : [listed];
    for (let earlier; ; ) {
      await save({ missed });
      await beginRound(`Practice missed chords (${missed.length})`);
      if (isSecondRound) {
        await answer();
        await beginRound("Next chord");
      }

      const round = { chord, moments: await tryEverything(), missing: await answer() };
      await leave();
      if (earlier && earlier.missing !== round.missing) return [compare(earlier, round)];
      earlier = round;
    }
  };
}

const searches = [
  ...["open", "shaded", "tucked", "hidden", "buried"].map(level => ({ level, count: 3 })),
  { level: "open", isSecondRound: true, count: 3 },
];

await withSite({ prepare, seconds: 300 }, async ({ run }) => {
  const calls = ["findTwins", "findPracticeTwins"]
    .flatMap(find => searches.map(search => `${find}(${JSON.stringify(search)})`));
  for (const call of calls) {
    for (const twins of await run(call)) {
      assert.deepEqual(twins.difference, [], `${twins.title}:\n${twins.difference.join("\n")}`);

      // If the page stopped following this script's clock, there would be little to compare.
      assert.deepEqual(twins.headlines, [
        "The full chord", "And again, in the dark", "Which bell was missing?", "How it works",
      ]);
    }
  }
});
