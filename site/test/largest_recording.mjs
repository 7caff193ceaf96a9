#!/usr/bin/env node
// The largest recording is loaded, outlasts a killed browser, and goes in a file to another.
import assert from "node:assert/strict";
import fs from "node:fs";
import path from "node:path";
import { setTimeout as sleep } from "node:timers/promises";
import { eventually, withBrowser } from "./support/chromium.mjs";
import { loadRecording, writeWav } from "./support/recordings.mjs";

// Two minutes in stereo at this rate come within a kilobyte of 20 MB.
const largest = { seconds: 120, rate: 43_690, channels: 2 };

// Its loudest moment is its last, on one channel.
function sampleAt(time, channel) {
  return (time > 119.9 && channel === 1 ? 1 : 0.25) * Math.sin(time * 2000);
}

async function timed(what, work) {
  const began = performance.now();
  await work();
  console.log(`${what}: ${Math.round(performance.now() - began)} ms`);
}

async function typeTwenty(tab) {
  await tab.call(() => document.querySelector("#sheet").focus());
  for (let i = 0; i < 20; i++) await tab.press("7", "Enter");
}

const storedText = () => Object.values(localStorage).join("").length;

await withBrowser(async (visit, folder) => {
  const recording = writeWav(path.join(folder, "speech.wav"), largest, sampleAt);
  const saved = path.join(folder, "Hello, frog.json");
  await visit(async (tab) => {
    await tab.expectText("#cell-0-1", "1");
    await tab.press("ArrowRight", "ArrowRight");
    await timed("20 entries with no recording", () => typeTwenty(tab));
    const textBefore = await tab.call(storedText);
    await timed("loading", () => loadRecording(tab, recording));
    await tab.expectText("#level", "Level 25%");
    await tab.expectText("#counter", "41 / 1440");
    assert.ok((await tab.call(storedText)) < textBefore + 200, "it took the sketches' room");
    await timed("20 entries with it", () => typeTwenty(tab));
    await sleep(3000);
  });

  await visit(async (tab) => {
    await timed("opening the page", () => tab.expectText("#level", "Level 25%"));
    await tab.send("Browser.setDownloadBehavior", { behavior: "allow", downloadPath: folder });
    await tab.click("Shot");
    await timed("saving", async () => {
      await tab.click("Save as a file");
      await eventually(() => fs.accessSync(saved));
    });
  });

  const { sound } = JSON.parse(fs.readFileSync(saved, "utf8"));
  assert.ok(Buffer.from(sound, "base64").equals(fs.readFileSync(recording)));
  await withBrowser((visitAnother) =>
    visitAnother(async (tab) => {
      await tab.expectText("#cell-0-1", "1");
      await timed("opening the file", async () => {
        await tab.chooseFile("input[type=file]", saved);
        await tab.click("Replace");
        await tab.expectText("#level", "Level 25%");
      });
    }),
  );
});
