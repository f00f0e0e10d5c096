#!/usr/bin/env node
// Kills Chromium's GPU process, which wipes every canvas, and sees that the page draws it again.
// A page test can't do that, so this drives the built site through DevTools.
import assert from "node:assert/strict";
import { spawn } from "node:child_process";
import { once } from "node:events";
import fs from "node:fs";
import http from "node:http";
import os from "node:os";
import path from "node:path";
import { setTimeout as sleep } from "node:timers/promises";

const types = { ".html": "text/html", ".js": "text/javascript", ".css": "text/css", ".wasm": "application/wasm" };
const server = http.createServer((request, response) => {
  const name = request.url.split("?")[0].replace(/\/$/, "/index.html");
  fs.readFile(path.join(process.env.SITE, name), (error, bytes) => {
    response.writeHead(error ? 404 : 200, { "content-type": types[path.extname(name)] ?? "text/plain" });
    response.end(bytes);
  });
});
await once(server.listen(0, "127.0.0.1"), "listening");

// Only a canvas that the GPU draws can be lost, so this has one that's made in software.
const profile = fs.mkdtempSync(path.join(os.tmpdir(), "hollow-block-mask-"));
const flags = `--headless --no-sandbox --remote-debugging-pipe --window-size=900,700 --enable-gpu
  --use-gl=angle --use-angle=swiftshader --enable-unsafe-swiftshader --ignore-gpu-blocklist
  --enable-gpu-rasterization --disable-gpu-process-crash-limit --force-prefers-reduced-motion`;
const chromium = spawn(
  process.env.CHROME_PATH ?? process.env.CHROME ?? "chromium",
  [...flags.split(/\s+/), `--user-data-dir=${profile}`],
  { stdio: ["ignore", "ignore", "ignore", "pipe", "pipe"], timeout: 240_000 },
);
const closed = once(chromium, "exit");

const waiting = new Map();
let unread = "";
chromium.stdio[4].on("data", (bytes) => {
  const messages = (unread + bytes).split("\0");
  unread = messages.pop();
  for (const message of messages.map((text) => JSON.parse(text))) waiting.get(message.id)?.(message);
});

async function send(method, params = {}, sessionId = undefined) {
  const id = waiting.size + 1;
  const reply = new Promise((resolve) => waiting.set(id, resolve));
  chromium.stdio[3].write(JSON.stringify({ id, method, params, sessionId }) + "\0");
  const { result, error } = await Promise.race([reply, closed.then(() => ({ error: "Chromium has gone" }))]);
  assert.equal(error, undefined);
  return result;
}

const { targetId } = await send("Target.createTarget", { url: "about:blank" });
const { sessionId } = await send("Target.attachToTarget", { targetId, flatten: true });

async function evaluate(expression) {
  const options = { expression, returnByValue: true, awaitPromise: true };
  return (await send("Runtime.evaluate", options, sessionId)).result.value;
}

async function until(condition) {
  for (let tries = 0; tries < 300; tries++) {
    if (await evaluate(condition)) return;
    await sleep(100);
  }

  assert.fail(`This never came true: ${condition}`);
}

async function open(query) {
  await send("Page.navigate", { url: `http://127.0.0.1:${server.address().port}/${query}` }, sessionId);
  await until(`location.search == "${query}" && document.querySelector("canvas") != null`);
}

async function takeHintsUntil(progress) {
  await until(`document.querySelector(".progress").textContent.startsWith("${progress}")
    || document.querySelector(".hint").click()`);
}

// This is what's on the screen. To read the canvas itself would take it off the GPU.
async function picture() {
  const box = await evaluate(`document.querySelector("canvas").getBoundingClientRect().toJSON()`);
  const clip = { x: box.x, y: box.y, width: box.width, height: box.height, scale: 1 };
  return (await send("Page.captureScreenshot", { clip }, sessionId)).data;
}

// This runs in the browser, which can decode the two pictures.
async function greatestDifference(pictures) {
  const [first, second] = await Promise.all(pictures.map(async (base64) => {
    const image = await createImageBitmap(new Blob([Uint8Array.from(atob(base64), (it) => it.charCodeAt(0))]));
    const pen = new OffscreenCanvas(image.width, image.height).getContext("2d", { willReadFrequently: true });
    pen.drawImage(image, 0, 0);
    return pen.getImageData(0, 0, image.width, image.height).data;
  }));
  return first.reduce((most, level, at) => Math.max(most, Math.abs(level - second[at])), 0);
}

// A fresh GPU may smooth an edge a little differently, by some 20 levels of 255.
const smoothing = 64;

async function expectItToComeBack(name) {
  await sleep(1000);
  const before = await picture();
  await evaluate(`window.isBack = false;
    document.querySelector("canvas").addEventListener("contextrestored", () => isBack = true)`);
  await send("Browser.crashGpuProcess");
  await until("isBack");
  await sleep(2000);
  const difference = await evaluate(`(${greatestDifference})(${JSON.stringify([before, await picture()])})`);
  const isSame = difference < smoothing;
  console.log(`${name} ${isSame ? "came" : "didn't come"} back as it was. It differs by ${difference}.`);
  if (!isSame) process.exitCode = 1;
}

// These are all the screens that have a canvas. Motion is reduced, so a relief stands still.
try {
  await open("");
  await expectItToComeBack("The welcome's relief");
  await open("?mask=owl&grade=classic&no=1");
  await takeHintsUntil("4 of");
  await expectItToComeBack("The Owl's board");
  await evaluate(`for (const button of document.querySelectorAll("[aria-label=Turn], .hint")) button.click()`);
  await expectItToComeBack("The same board, turned and with a hint,");
  await open("?mask=pebble&grade=classic&no=1");
  await takeHintsUntil("Solved");
  await expectItToComeBack("The solved Pebble's relief");
} finally {
  await send("Browser.close");
  await closed;
  server.close();
  await fs.promises.rm(profile, { recursive: true, force: true, maxRetries: 10 });
}
