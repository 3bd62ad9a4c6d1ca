#!/usr/bin/env node
// Plays a round of the built site in Chromium, and solves it from the samples that reach Web Audio.
// The page tests use a fake speaker, so this is what shows that the real one plays the right thing.
import assert from "node:assert/strict";
import { withSite } from "./support/chromium.mjs";

// This runs in the page. It notes each sound that starts, whether it's wired to the speakers, and
// whether all those before it have been damped by then.
function eavesdrop() {
  window.sounds = [];
  const { connect } = AudioNode.prototype;
  AudioNode.prototype.connect = function (next) {
    this.next = next;
    return connect.call(this, next);
  };
  const { linearRampToValueAtTime } = AudioParam.prototype;
  AudioParam.prototype.linearRampToValueAtTime = function (value, time) {
    if (value === 0) this.silentAt = time;
    return linearRampToValueAtTime.call(this, value, time);
  };
  const volumes = [];
  const { start } = AudioBufferSourceNode.prototype;
  AudioBufferSourceNode.prototype.start = function (when) {
    const isWired = this.next?.next === this.context.destination;
    const isAlone = volumes.every(volume => volume.silentAt <= when);
    volumes.push(this.next.gain);
    window.sounds.push({ samples: Array.from(this.buffer.getChannelData(0)), isWired, isAlone });
    window.audio = this.context;
    start.call(this, when);
  };
}

const dot = (a, b) => a.reduce((sum, x, i) => sum + x * b[i], 0);
const decibels = samples => 10 * Math.log10(dot(samples, samples));

// Whether a chord is these bells and nothing else, at any loudness.
function isMadeOf(chord, bells) {
  const mix = chord.map((_, i) => bells.reduce((sum, bell) => sum + bell[i], 0));
  return dot(chord, mix) / Math.sqrt(dot(chord, chord) * dot(mix, mix)) > 0.999;
}

async function playRound({ run, until }) {
  const headline = `document.querySelector(".words h2")?.textContent`;
  const ring = place => run(`document.querySelectorAll(".ringer")[${place}].click()`);

  await run(`document.querySelector(".primary").click()`);
  await until(`${headline} === "Which bell was missing?" && audio.state === "running"`);
  for (const place of [0, 1, 2]) await ring(place);
  await run(`document.querySelector("[aria-label='Hear it again'] > :last-child").click()`);
  await until("sounds.length === 6");

  const sounds = await run("sounds");
  assert(sounds.every(sound => sound.isWired), "a sound doesn't reach the speakers");
  assert(sounds.slice(0, 3).every(sound => sound.isAlone), "a chord rings on into the next sound");
  assert(sounds[5].isAlone, "a bell rings on into the second chord");
  const [first, second, ...bells] = sounds.slice(0, 5).map(sound => sound.samples);
  assert(isMadeOf(first, bells), "the first chord isn't the bells on the stage");
  assert(Math.abs(decibels(first) - decibels(second)) > 0.99, "the loudness wasn't varied");
  const silent = [0, 1, 2].filter(place => isMadeOf(second, bells.toSpliced(place, 1)));
  assert.equal(silent.length, 1, "the second chord isn't the first less one bell");

  await ring(silent[0]);
  await run(`document.querySelector(".primary").click()`);
  await until(`document.querySelector(".wilfred") !== null`);
  assert.match(await run(headline), /^Yes/);
}

await withSite({ prepare: eavesdrop, seconds: 55 }, playRound);
