#!/usr/bin/env node
// What's been typed has to outlast a browser that's killed. A page test can't kill its browser, so
// this drives Chromium itself.
import { setTimeout as sleep } from "node:timers/promises";
import { withBrowser } from "./support/chromium.mjs";

await withBrowser(async (visit) => {
  await visit(async (tab) => {
    await tab.expectText("#cell-0-1", "1");
    await tab.press("7", "Enter");
    await tab.expectText("#cell-0-1", "7");

    // Left to itself, Chromium waits at least five seconds before it writes storage to the disk.
    await sleep(3000);
  });

  await visit((tab) => tab.expectText("#cell-0-1", "7"));
});
