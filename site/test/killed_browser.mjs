#!/usr/bin/env node
// What's been typed has to outlast a browser that's killed. A page test can't kill its browser, so
// this drives Chromium itself.
import assert from "node:assert/strict";
import { spawn } from "node:child_process";
import { once } from "node:events";
import fs from "node:fs";
import http from "node:http";
import os from "node:os";
import path from "node:path";
import { setTimeout as sleep } from "node:timers/promises";

const { SITE, CHROME_PATH } = process.env;
const profile = fs.mkdtempSync(path.join(os.tmpdir(), "killed-browser-"));
const types = { ".html": "text/html", ".js": "text/javascript", ".css": "text/css" };

const server = http.createServer((request, response) => {
  const file = request.url === "/" ? "index.html" : request.url;
  fs.readFile(path.join(SITE, file), (error, body) => {
    response.writeHead(error ? 404 : 200, { "content-type": types[path.extname(file)] ?? "" });
    response.end(body);
  });
});

// Runs `check` until it passes, or fails as it does once half a minute has gone by.
async function eventually(check) {
  for (const deadline = Date.now() + 30_000; ; await sleep(100)) {
    try {
      return await check();
    } catch (error) {
      if (Date.now() > deadline) throw error;
    }
  }
}

// Returns a function that sends the tab a command of Chromium's debugging protocol.
async function openTab() {
  const tab = await eventually(async () => {
    const [port] = fs.readFileSync(path.join(profile, "DevToolsActivePort"), "utf8").split("\n");
    const address = `http://127.0.0.1:${port}/json/new?http://127.0.0.1:${server.address().port}/`;
    return (await fetch(address, { method: "PUT" })).json();
  });

  const socket = new WebSocket(tab.webSocketDebuggerUrl);
  await once(socket, "open");
  return async (method, params) => {
    socket.send(JSON.stringify({ id: 1, method, params }));
    const [reply] = await once(socket, "message", { signal: AbortSignal.timeout(30_000) });
    return JSON.parse(reply.data).result;
  };
}

// Opens the page, and kills every process of the browser once `use` is done with it.
async function visit(use) {
  const browser = spawn(
    CHROME_PATH || "chromium",
    ["--headless", "--no-sandbox", "--remote-debugging-port=0", `--user-data-dir=${profile}`],
    { stdio: "ignore", detached: true },
  );

  try {
    await use(await openTab());
  } finally {
    process.kill(-browser.pid, "SIGKILL");
    await once(browser, "exit");
  }
}

function expectFirstCell(send, text) {
  const expression = "document.getElementById('cell-0-1').textContent";
  return eventually(async () => {
    assert.equal((await send("Runtime.evaluate", { expression })).result.value, text);
  });
}

await once(server.listen(0, "127.0.0.1"), "listening");
try {
  await visit(async (send) => {
    await expectFirstCell(send, "1");
    for (const key of ["7", "Enter"]) await send("Input.dispatchKeyEvent", { type: "keyDown", key });
    await expectFirstCell(send, "7");

    // Left to itself, Chromium waits at least five seconds before it writes storage to the disk.
    await sleep(3000);
  });

  await visit((send) => expectFirstCell(send, "7"));
} finally {
  server.close();
  fs.rmSync(profile, { recursive: true, force: true, maxRetries: 5 });
}
