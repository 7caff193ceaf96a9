#!/usr/bin/env node
// Reads the forms' strips from pictures of the page, since a block that's there may not be painted.
import assert from "node:assert/strict";
import fs from "node:fs";
import path from "node:path";
import { setTimeout as sleep } from "node:timers/promises";
import { eventually, withBrowser } from "./support/chromium.mjs";

// Mouth has the cycle 1-4, with `hold` frames for each drawing, and is empty from the first frame
// of `gap` up to its second. Frames count from 0.
function shotOf({ length, hold, pins, gap = [0, 0] }) {
  const exposures = [];
  for (let frame = 0; frame < length; frame++) {
    const is_pinned = pins.includes(frame);
    const drawing = (Math.floor(frame / hold) % 4) + 1;
    if (gap[0] <= frame && frame < gap[1]) {
      if (frame === gap[0]) exposures.push({ frame, drawing: null, is_pinned: false });
    } else if (is_pinned || frame % hold === 0 || frame === gap[1]) {
      exposures.push({ frame, drawing, is_pinned });
    }
  }

  const mouth = { id: 0, name: "Mouth", track: { exposures }, made: [], sketches: [] };
  const dialogue = pins.map((frame) => [frame, "la"]);
  return { title: "Strips", frame_rate: 24, length, dialogue, layers: [mouth] };
}

async function openAndSelectAll(tab, folder, width, shot) {
  const file = path.join(fs.mkdtempSync(path.join(folder, "shot-")), "shot.json");
  fs.writeFileSync(file, JSON.stringify(shot));
  const screen = { width, height: 800, deviceScaleFactor: 1, mobile: false };
  await tab.send("Emulation.setDeviceMetricsOverride", screen);
  await tab.chooseFile("input[type=file]", file);
  await tab.click("Replace");
  await tab.expectText("#selected", "Mouth · frame 1");
  await tab.expectText("hgroup p", `${shot.length.toLocaleString("en")} frames at 24 a second`);
  await tab.call(() => document.querySelector(".layer-heading").click());
}

// A letter for each pixel along a strip, above its numbers: # is solid, = is tinted and . is bare.
async function painted(tab, label) {
  const { data } = await tab.send("Page.captureScreenshot");
  const read = async (png, strip) => {
    const box = document.querySelector(`[aria-label="${strip}"]`).getBoundingClientRect();
    const bytes = Uint8Array.from(atob(png), (letter) => letter.charCodeAt(0));
    const picture = await createImageBitmap(new Blob([bytes]));
    const canvas = new OffscreenCanvas(picture.width, picture.height).getContext("2d");
    canvas.drawImage(picture, 0, 0);
    const [left, right] = [Math.round(box.left), Math.round(box.right)];
    const row = canvas.getImageData(left, Math.round(box.top) + 5, right - left, 1).data;
    const greens = [...row].filter((_, i) => i % 4 === 1);
    return greens.map((green) => (green < 100 ? "#" : green < 225 ? "=" : ".")).join("");
  };

  return tab.call(read, data, label);
}

// The strip is colored where there's a drawing and bare where there's none, and has a solid mark
// for each pin. A line of one pixel may part two blocks, and an edge may be off by a pixel or two.
function checkStrip(pixels, { length, pins, gap = [0, 0] }) {
  const scale = pixels.length / length;
  const [from, to] = gap.map((frame) => frame * scale);
  const joined = pixels.replace(/(?<=[=#]{2})\.(?=[=#]{2})/g, "=");
  [...joined].forEach((pixel, x) => {
    if (x < from - 2 || x >= to + 2) assert.notEqual(pixel, ".", `bare at ${x} of ${pixels}`);
    if (x >= from + 4 && x < to - 2) assert.equal(pixel, ".", `colored at ${x} of ${pixels}`);
  });

  for (const pin of pins) {
    const x = Math.round(pin * scale);
    assert.match(pixels.slice(Math.max(x - 4, 0), x + 5), /###/, `no pin at ${x} of ${pixels}`);
  }

  if (pins.length === 0) assert.doesNotMatch(pixels, /#/);
}

await withBrowser((visit, folder) =>
  visit(async (tab) => {
    await tab.expectText("#cell-0-1", "1");
    for (const [width, length, hold] of [[390, 240, 1], [1280, 960, 2]]) {
      await openAndSelectAll(tab, folder, width, shotOf({ length, hold, pins: [0] }));
      await tab.click("Retime");
      await tab.click("125%");
      await sleep(500);
      await eventually(async () => {
        const before = await painted(tab, "Mouth before");
        assert.match(before, /^#{3,4}=+\.+$/);
        assert.ok(Math.abs(before.indexOf(".") - 0.8 * before.length) <= 2, before);
        assert.match(await painted(tab, "Mouth after"), /^#{3,4}=+$/);
      });

      await tab.click("Cancel");
    }

    // The blocks go from a fifth of a pixel wide to several pixels.
    for (const width of [390, 1280]) {
      for (const [length, hold] of [[1440, 1], [1000, 3], [400, 2], [240, 1], [110, 1], [60, 1]]) {
        const third = Math.floor(length / 3);
        const together = Array.from({ length: length / 10 }, (_, i) => 2 * third + i);
        const pins = [0, third - 9, ...together, length - 1];
        const plan = { length, hold, pins, gap: [third, third + length / 10] };
        await openAndSelectAll(tab, folder, width, shotOf(plan));
        await tab.click("Retime");
        await sleep(500);
        await eventually(async () => checkStrip(await painted(tab, "Mouth before"), plan));
        await tab.click("Cancel");
      }

      // This form's strip has the first 48 frames.
      await openAndSelectAll(tab, folder, width, shotOf({ length: 1440, hold: 1, pins: [] }));
      await tab.click("Cycle");
      await sleep(500);
      await eventually(async () => {
        checkStrip(await painted(tab, "The cycle"), { length: 48, pins: [] });
      });

      await tab.click("Cancel");
    }
  }),
);
