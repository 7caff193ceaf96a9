#!/usr/bin/env node
// Listens to what the page sends to the speaker, which a page test can't. The recording is a
// staircase with a step for each frame, so any sample of the output tells which frame it came from.
import assert from "node:assert/strict";
import path from "node:path";
import { setTimeout as sleep } from "node:timers/promises";
import { eventually, withBrowser } from "./support/chromium.mjs";
import { loadRecording, writeWav } from "./support/recordings.mjs";

const frameRate = 24;
const steps = 64;

// This runs on the audio thread, and reports each step that lasts for more than a few samples.
const listener = `registerProcessor("listener", class extends AudioWorkletProcessor {
  frame = 0;
  since = 0;
  process([[samples = new Float32Array(128)]]) {
    samples.forEach((sample, i) => {
      const [frame, now] = [Math.round(sample * ${steps}), (currentFrame + i) / sampleRate];
      if (frame === this.frame) return;
      if (this.frame !== 0 && now - this.since > 4 / sampleRate) {
        this.port.postMessage({ frame: this.frame, from: this.since, to: now });
      }
      [this.frame, this.since] = [frame, now];
    });
    return true;
  }
})`;

// This runs in the page. It notes each frame that's heard, and when each is shown, on the same clock.
async function listen() {
  const context = new AudioContext();
  await context.audioWorklet.addModule("/listener.js");
  const ear = new AudioWorkletNode(context, "listener");
  ear.connect(context.destination);
  Object.assign(window, { heard: [], shown: [] });
  ear.port.onmessage = ({ data }) => heard.push(data);
  Object.defineProperty(context, "destination", { value: ear });
  window.AudioContext = function () {
    return context;
  };

  const counter = document.querySelector("#counter");
  new MutationObserver(() => {
    const { contextTime, performanceTime } = context.getOutputTimestamp();
    const at = contextTime + (performance.now() - performanceTime) / 1000;
    shown.push({ frame: parseInt(counter.textContent), at });
  }).observe(counter, { subtree: true, characterData: true, childList: true });
}

// Returns what's heard and shown from the start of these steps until it has been quiet for a while.
async function during(tab, takeSteps) {
  await tab.call(() => void (heard.length = shown.length = 0));
  await takeSteps();
  await eventually(async () => {
    const count = await tab.call(() => heard.length);
    await sleep(600);
    assert.equal(await tab.call(() => heard.length), count, "the sound doesn't stop");
  });

  return tab.call(() => ({ heard, shown }));
}

function hears(tab, count) {
  return eventually(async () => assert.ok((await tab.call(() => heard.length)) >= count));
}

function assertNear(seconds, expected) {
  assert.ok(Math.abs(seconds - expected) < 0.0002, `${seconds} s isn't ${expected} s`);
}

function slideTo(tab, frame) {
  return tab.call((value) => {
    const slider = Object.assign(document.querySelector("input[type=range]"), { value });
    slider.dispatchEvent(new Event("input", { bubbles: true }));
  }, frame);
}

async function selectFrames(tab, first, last) {
  await slideTo(tab, first);
  for (let frame = first; frame < last; frame++) {
    await tab.send("Input.dispatchKeyEvent", { type: "keyDown", key: "ArrowDown", modifiers: 8 });
  }
}

async function checkScrubbing(tab) {
  await during(tab, () => slideTo(tab, 36));
  const { heard } = await during(tab, async () => {
    await tab.press("ArrowDown");
    await hears(tab, 1);
    await tab.press("ArrowRight");
  });

  assert.deepEqual(heard.map(({ frame }) => frame), [37]);
  assertNear(heard[0].to - heard[0].from, 1 / frameRate);
}

// Plays a range, and checks that its frames up to `lastWithSound` are each heard on time.
async function checkLooping(tab, { first, last, lastWithSound, loops }) {
  const [length, sounding] = [last - first + 1, lastWithSound - first + 1];
  await during(tab, () => selectFrames(tab, first, last));
  const { heard, shown } = await during(tab, async () => {
    await tab.press(" ");
    await hears(tab, loops * sounding + 1);
    await tab.press(" ");
  });

  const began = heard[0].from;
  heard.slice(0, loops * sounding).forEach(({ frame, from, to }, i) => {
    const due = Math.floor(i / sounding) * length + (i % sounding);
    assert.equal(frame, first + (i % sounding));
    assertNear(from - began, due / frameRate);
    assertNear(to - began, (due + 1) / frameRate);
  });

  // A busy machine can hold the page up between choosing a frame and this script's note of the time.
  const pictures = shown.filter(({ at }) => at >= began).slice(0, -1);
  const astray = pictures.filter(({ frame, at }) => {
    const lag = (first + Math.floor((at - began) * frameRate) - frame + length) % length;
    return Math.min(lag, length - lag) > 1;
  });

  assert.ok(pictures.length >= loops, "the picture hardly moved");
  assert.ok(astray.length <= pictures.length / 20, `${astray.length} of ${pictures.length} were astray`);
}

async function checkMute(tab) {
  const { heard } = await during(tab, async () => {
    await tab.press("m");
    await selectFrames(tab, 13, 18);
    await tab.press(" ");
    await eventually(async () => assert.ok((await tab.call(() => shown.length)) > 24));
    await tab.press(" ");
  });

  assert.deepEqual(heard, []);
}

await withBrowser(
  (visit, folder) =>
    visit(async (tab) => {
      const staircase = (time) => (Math.floor(time * frameRate + 1e-9) + 1) / steps;
      const file = writeWav(path.join(folder, "steps.wav"), { seconds: 2, rate: 48_000 }, staircase);
      await loadRecording(tab, file);
      await tab.call(listen);
      await checkScrubbing(tab);
      await checkLooping(tab, { first: 13, last: 18, lastWithSound: 18, loops: 40 });
      await checkLooping(tab, { first: 45, last: 54, lastWithSound: 48, loops: 4 });
      await checkMute(tab);
    }),
  { "/listener.js": listener },
);
