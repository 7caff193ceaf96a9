#!/usr/bin/env node
// Reads the forms' strips from pictures of the page, since a block that's there may not be painted.
import assert from "node:assert/strict";
import fs from "node:fs";
import path from "node:path";
import { setTimeout as sleep } from "node:timers/promises";
import { eventually, withBrowser } from "./support/chromium.mjs";

// Mouth has the cycle 1-4, with `hold` frames for each drawing. Frames count from 0.
function shotOf({ length, hold, pins }) {
  const exposures = [];
  for (let frame = 0; frame < length; frame++) {
    const is_pinned = pins.includes(frame);
    const drawing = (Math.floor(frame / hold) % 4) + 1;
    if (is_pinned || frame % hold === 0) exposures.push({ frame, drawing, is_pinned });
  }

  const mouth = { id: 0, name: "Mouth", track: { exposures }, made: [], sketches: [] };
  const dialogue = pins.map((frame) => [frame, "la"]);
  return { title: "Strips", frame_rate: 24, length, dialogue, layers: [mouth] };
}

async function openAndSelectAll(tab, folder, width, shot) {
  const file = path.join(fs.mkdtempSync(path.join(folder, "shot-")), "shot.json");
  fs.writeFileSync(file, JSON.stringify(shot));
  const screen = { width, height: 800, deviceScaleFactor: 1, mobile: false };
  await tab.send("Emulation.setDeviceMetricsOverride", screen);
  await tab.chooseFile("input[type=file]", file);
  await tab.click("Replace");
  await tab.expectText("#selected", "Mouth · frame 1");
  await tab.expectText("hgroup p", `${shot.length.toLocaleString("en")} frames at 24 a second`);
  await tab.call(() => document.querySelector(".layer-heading").click());
}

// A letter for each pixel along a strip, above its numbers: # is solid, = is tinted and . is bare.
async function painted(tab, label) {
  const { data } = await tab.send("Page.captureScreenshot");
  const read = async (png, strip) => {
    const box = document.querySelector(`[aria-label="${strip}"]`).getBoundingClientRect();
    const bytes = Uint8Array.from(atob(png), (letter) => letter.charCodeAt(0));
    const picture = await createImageBitmap(new Blob([bytes]));
    const canvas = new OffscreenCanvas(picture.width, picture.height).getContext("2d");
    canvas.drawImage(picture, 0, 0);
    const [left, right] = [Math.round(box.left), Math.round(box.right)];
    const row = canvas.getImageData(left, Math.round(box.top) + 5, right - left, 1).data;
    const greens = [...row].filter((_, i) => i % 4 === 1);
    return greens.map((green) => (green < 100 ? "#" : green < 225 ? "=" : ".")).join("");
  };

  return tab.call(read, data, label);
}

await withBrowser((visit, folder) =>
  visit(async (tab) => {
    await tab.expectText("#cell-0-1", "1");
    for (const [width, length, hold] of [[390, 240, 1], [1280, 960, 2]]) {
      await openAndSelectAll(tab, folder, width, shotOf({ length, hold, pins: [0] }));
      await tab.click("Retime");
      await tab.click("125%");
      await sleep(500);
      await eventually(async () => {
        const before = await painted(tab, "Mouth before");
        assert.match(before, /^#{3,4}=+\.+$/);
        assert.ok(Math.abs(before.indexOf(".") - 0.8 * before.length) <= 2, before);
        assert.match(await painted(tab, "Mouth after"), /^#{3,4}=+$/);
      });

      await tab.click("Cancel");
    }
  }),
);
