#!/usr/bin/env node
// Follows links that have extra slashes. A page test's server doesn't serve the site there.
import assert from "node:assert/strict";
import { launch } from "./support/chromium.mjs";

const { origin, evaluate, open, close } = await launch();

const press = (label) => evaluate(`document.querySelector('[aria-label="${label}"]').click()`);

// The puzzle's name, and then each notice.
const shown = () => evaluate(`new Promise((done) => setTimeout(done, 300)).then(() =>
  [...document.querySelectorAll(".puzzle-name strong, .toast")].map((it) => it.textContent.replace("×", "")))`);

const address = () => evaluate("location.href.slice(location.origin.length)");

// `plain` is the same page with one slash at its start.
async function followLinksAt(page, plain) {
  const link = "?mask=skull&grade=deep&no=12";
  await open(page + link);
  const copied = evaluate("new Promise((done) => navigator.clipboard.writeText = async (text) => done(text))");
  await press("Copy link");
  assert.equal(await copied, origin + plain + link);

  await open(page + link);
  await press("New puzzle for this mask");
  assert.deepEqual(await shown(), ["Deep Skull no. 13"], `New puzzle, at ${page}`);
  assert.equal(await address(), plain);
  await open(plain);
  assert.deepEqual(await shown(), ["Deep Skull no. 13"], `A reload, at ${page}`);

  const complaint = "That link doesn't name a puzzle.";
  await open(`${page}?mask=fox`);
  assert.deepEqual(await shown(), ["Deep Skull no. 13", complaint], `A bad link, at ${page}`);
  await press("Cat");
  assert.deepEqual(await shown(), ["Cat no. 1", complaint], `The Cat, at ${page}`);
}

try {
  for (const slashes of ["/", "//", "///"]) {
    for (const rest of ["", "index.html", "sub/", "sub//"]) await followLinksAt(slashes + rest, `/${rest}`);
  }
} finally {
  await close();
}
