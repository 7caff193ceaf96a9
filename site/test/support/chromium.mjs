// Serves the built site, and drives a real Chromium on it, in real time.
import assert from "node:assert/strict";
import { spawn } from "node:child_process";
import { on, once } from "node:events";
import fs from "node:fs";
import http from "node:http";
import os from "node:os";
import path from "node:path";
import { setTimeout as sleep } from "node:timers/promises";

const { SITE, CHROME_PATH } = process.env;
const types = { ".html": "text/html", ".js": "text/javascript", ".css": "text/css" };

// Runs `check` until it passes, or fails as it does once half a minute has gone by.
export async function eventually(check) {
  for (const deadline = Date.now() + 30_000; ; await sleep(100)) {
    try {
      return await check();
    } catch (error) {
      if (Date.now() > deadline) throw error;
    }
  }
}

class Tab {
  constructor(socket) {
    this.socket = socket;
  }

  // Sends a command of Chromium's debugging protocol.
  async send(method, params) {
    const messages = on(this.socket, "message", { signal: AbortSignal.timeout(60_000) });
    this.socket.send(JSON.stringify({ id: 1, method, params }));
    let reply;
    for await (const [message] of messages) {
      reply = JSON.parse(message.data);
      if (reply.id) break;
    }

    assert.equal(reply.error, undefined);
    return reply.result;
  }

  // Calls a function in the page.
  async call(code, ...values) {
    const { result, exceptionDetails } = await this.send("Runtime.evaluate", {
      expression: `(${code})(...${JSON.stringify(values)})`,
      awaitPromise: true,
      returnByValue: true,
      userGesture: true,
    });

    assert.equal(exceptionDetails?.exception.description, undefined);
    return result.value;
  }

  async press(...keys) {
    for (const key of keys) {
      for (const type of ["keyDown", "keyUp"]) await this.send("Input.dispatchKeyEvent", { type, key });
    }
  }

  // Presses the button or the menu item that has this label.
  click(label) {
    return eventually(() =>
      this.call((wanted) => {
        const controls = [...document.querySelectorAll("button, [role=menuitem]")];
        controls.find((it) => (it.ariaLabel ?? it.textContent.trim()) === wanted).click();
      }, label),
    );
  }

  async chooseFile(selector, file) {
    const expression = `document.querySelector("${selector}")`;
    const { objectId } = (await this.send("Runtime.evaluate", { expression })).result;
    await this.send("DOM.setFileInputFiles", { objectId, files: [file] });
  }

  expectText(selector, text) {
    return eventually(async () => {
      assert.equal(await this.call((it) => document.querySelector(it).textContent, selector), text);
    });
  }
}

async function openTab(profile, site) {
  const tab = await eventually(async () => {
    const [port] = fs.readFileSync(path.join(profile, "DevToolsActivePort"), "utf8").split("\n");
    return (await fetch(`http://127.0.0.1:${port}/json/new?${site}`, { method: "PUT" })).json();
  });

  const socket = new WebSocket(tab.webSocketDebuggerUrl);
  await once(socket, "open");
  return new Tab(socket);
}

// Opens the page, and kills every process of the browser once `use` is done with it.
async function visit(profile, site, use) {
  const browser = spawn(
    CHROME_PATH || "chromium",
    ["--headless", "--no-sandbox", "--remote-debugging-port=0", `--user-data-dir=${profile}`],
    { stdio: "ignore", detached: true },
  );

  try {
    await use(await openTab(profile, site));
  } finally {
    process.kill(-browser.pid, "SIGKILL");
    await once(browser, "exit");
  }
}

// `use` gets a function that visits the page. Its visits share the storage of one new browser. It
// also gets a folder for its files. `scripts` are served beside the site's own, by their addresses.
export async function withBrowser(use, scripts = {}) {
  const profile = fs.mkdtempSync(path.join(os.tmpdir(), "exposure-sheet-"));
  const server = http.createServer((request, response) => {
    const file = request.url === "/" ? "index.html" : request.url;
    fs.readFile(path.join(SITE, file), (_, contents) => {
      const body = scripts[file] ?? contents;
      response.writeHead(body ? 200 : 404, { "content-type": types[path.extname(file)] ?? "" });
      response.end(body);
    });
  });

  await once(server.listen(0, "127.0.0.1"), "listening");
  try {
    const site = `http://127.0.0.1:${server.address().port}/`;
    await use((useTab) => visit(profile, site, useTab), fs.mkdtempSync(path.join(profile, "files-")));
  } finally {
    server.close();
    fs.rmSync(profile, { recursive: true, force: true, maxRetries: 5 });
  }
}
