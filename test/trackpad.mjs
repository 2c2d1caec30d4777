#!/usr/bin/env node
// Pinches the built site with a trackpad, which a page test can't, and expects that the browser
// never magnifies it. The wheel by itself still has to scroll the guide.
import assert from "node:assert/strict";
import { spawn } from "node:child_process";
import { once } from "node:events";
import { mkdtemp, readFile, rm } from "node:fs/promises";
import { createServer } from "node:http";
import { tmpdir } from "node:os";
import { extname, join } from "node:path";
import { setTimeout as sleep } from "node:timers/promises";

const types = { ".html": "text/html", ".js": "text/javascript", ".css": "text/css" };
const server = createServer(async (request, response) => {
  const file = join(process.env.SITE, request.url === "/" ? "index.html" : request.url);
  const body = await readFile(file).catch(() => null);
  response.writeHead(body ? 200 : 404, { "content-type": types[extname(file)] ?? "" }).end(body);
}).listen(0, "127.0.0.1");

// Chromium can't have its sandbox as root.
const profile = await mkdtemp(join(tmpdir(), "trackpad-"));
const flags = ["--headless", "--remote-debugging-pipe", `--user-data-dir=${profile}`];
if (process.getuid() === 0) flags.push("--no-sandbox");
const chromium = spawn(process.env.CHROME_PATH ?? "chromium", flags, {
  stdio: ["ignore", "ignore", "ignore", "pipe", "pipe"],
});

// Each message of the DevTools protocol ends with a zero byte.
let unread = "", lastId = 0, sessionId;
chromium.stdio[4].on("data", (bytes) => {
  const messages = (unread + bytes).split("\0");
  unread = messages.pop();
  for (const reply of messages.map((text) => JSON.parse(text))) chromium.emit(`${reply.id}`, reply);
});

async function send(method, params) {
  chromium.stdio[3].write(JSON.stringify({ id: ++lastId, sessionId, method, params }) + "\0");
  const [{ error, result }] = await once(chromium, `${lastId}`);
  assert.ifError(error);
  return result;
}

const valueOf = async (expression) => (await send("Runtime.evaluate", { expression })).result.value;

async function until(condition) {
  for (let tries = 0; !(await valueOf(condition)); tries++) {
    assert(tries < 600, `${condition} never held`);
    await sleep(100);
  }
}

const magnified = [];

// Opens the page, presses a key that shows an element, and pinches from the window's top to its bottom.
async function pinchOver(selector, key) {
  await send("Page.navigate", { url: `http://127.0.0.1:${server.address().port}/` });
  await until(`!!document.querySelector(".toolbar") && !document.querySelector("${selector}")`);
  await send("Input.dispatchKeyEvent", { type: "keyDown", key });
  await until(`!!document.querySelector("${selector}")`);
  for (const y of [20, 210, 400, 470]) {
    await send("Input.synthesizePinchGesture", { x: 440, y, scaleFactor: 2, gestureSourceType: "mouse" });
    if ((await valueOf("visualViewport.scale")) !== 1) magnified.push(`${selector} at ${y}`);
    await send("Emulation.setPageScaleFactor", { pageScaleFactor: 1 });
  }
}

try {
  const { targetId } = await send("Target.createTarget", { url: "about:blank" });
  ({ sessionId } = await send("Target.attachToTarget", { targetId, flatten: true }));
  await send("Emulation.setDeviceMetricsOverride", { width: 880, height: 500, deviceScaleFactor: 1, mobile: false });
  await pinchOver(".caption", "s");
  await pinchOver(".choices", "n");
  await pinchOver(".guide", "?");
  assert.deepEqual(magnified, []);

  await send("Input.dispatchMouseEvent", { type: "mouseWheel", x: 440, y: 250, deltaX: 0, deltaY: 100 });
  await until(`document.querySelector(".guide").scrollTop > 0`);
} finally {
  chromium.kill();
  await once(chromium, "close");
  server.close();
  await rm(profile, { recursive: true, force: true, maxRetries: 10 });
}
