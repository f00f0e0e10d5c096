#!/usr/bin/env node
// Kills Chromium's GPU process, which wipes every canvas, and sees that the page draws it again.
import { setTimeout as sleep } from "node:timers/promises";
import { launch } from "./support/chromium.mjs";

// Only a canvas that the GPU draws can be lost, so this has one that's made in software.
const flags = `--enable-gpu --use-gl=angle --use-angle=swiftshader --enable-unsafe-swiftshader
  --ignore-gpu-blocklist --enable-gpu-rasterization --disable-gpu-process-crash-limit
  --force-prefers-reduced-motion`;
const { sendToBrowser, send, evaluate, until, open, close } = await launch(flags.split(/\s+/));

async function takeHintsUntil(progress) {
  await until(`document.querySelector(".progress").textContent.startsWith("${progress}")
    || document.querySelector(".hint").click()`);
}

// This is what's on the screen. To read the canvas itself would take it off the GPU.
async function picture() {
  const box = await evaluate(`document.querySelector("canvas").getBoundingClientRect().toJSON()`);
  const clip = { x: box.x, y: box.y, width: box.width, height: box.height, scale: 1 };
  return (await send("Page.captureScreenshot", { clip })).data;
}

// This runs in the browser, which can decode the two pictures.
async function greatestDifference(pictures) {
  const [first, second] = await Promise.all(pictures.map(async (base64) => {
    const image = await createImageBitmap(new Blob([Uint8Array.from(atob(base64), (it) => it.charCodeAt(0))]));
    const pen = new OffscreenCanvas(image.width, image.height).getContext("2d", { willReadFrequently: true });
    pen.drawImage(image, 0, 0);
    return pen.getImageData(0, 0, image.width, image.height).data;
  }));
  return first.reduce((most, level, at) => Math.max(most, Math.abs(level - second[at])), 0);
}

// A fresh GPU may smooth an edge a little differently, by some 20 levels of 255.
const smoothing = 64;

async function expectItToComeBack(name) {
  await sleep(1000);
  const before = await picture();
  await evaluate(`window.isBack = false;
    document.querySelector("canvas").addEventListener("contextrestored", () => isBack = true)`);
  await sendToBrowser("Browser.crashGpuProcess");
  await until("isBack");
  await sleep(2000);
  const difference = await evaluate(`(${greatestDifference})(${JSON.stringify([before, await picture()])})`);
  const isSame = difference < smoothing;
  console.log(`${name} ${isSame ? "came" : "didn't come"} back as it was. It differs by ${difference}.`);
  if (!isSame) process.exitCode = 1;
}

// These are all the screens that have a canvas. Motion is reduced, so a relief stands still.
try {
  await open("/");
  await expectItToComeBack("The welcome's relief");
  await open("/?mask=owl&grade=classic&no=1");
  await takeHintsUntil("4 of");
  await expectItToComeBack("The Owl's board");
  await evaluate(`for (const button of document.querySelectorAll("[aria-label=Turn], .hint")) button.click()`);
  await expectItToComeBack("The same board, turned and with a hint,");
  await open("/?mask=pebble&grade=classic&no=1");
  await takeHintsUntil("Solved");
  await expectItToComeBack("The solved Pebble's relief");
} finally {
  await close();
}
