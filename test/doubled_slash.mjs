#!/usr/bin/env node
// Follows links that have extra slashes. A page test's server doesn't serve the site there.
import assert from "node:assert/strict";
import { launch } from "./support/chromium.mjs";

const { origin, evaluate, until, open, close } = await launch();

const press = (label) => evaluate(`document.querySelector('[aria-label="${label}"]').click()`);

// `texts` has the puzzle's name, and then each notice.
const expectToSee = (texts) => until(`[...document.querySelectorAll(".puzzle-name strong, .toast")]
  .map((it) => it.textContent.replace("×", "")).join() == ${JSON.stringify(texts.join())}`);

const address = () => evaluate("location.href.slice(location.origin.length)");

// `plain` is the same page with one slash at its start.
async function followLinksAt(page, plain) {
  console.log(`Following links at ${page}`);
  const link = "?mask=skull&grade=deep&no=12";
  await open(page + link);
  const copied = evaluate("new Promise((done) => navigator.clipboard.writeText = async (text) => done(text))");
  await press("Copy link");
  assert.equal(await copied, origin + plain + link);

  await open(page + link);
  await press("New puzzle for this mask");
  await expectToSee(["Deep Skull no. 13"]);
  assert.equal(await address(), plain);
  await open(plain);
  await expectToSee(["Deep Skull no. 13"]);

  const complaint = "That link doesn't name a puzzle.";
  await open(`${page}?mask=fox`);
  await expectToSee(["Deep Skull no. 13", complaint]);
  await press("Cat");
  await expectToSee(["Cat no. 1", complaint]);
}

try {
  for (const slashes of ["/", "//", "///"]) {
    for (const rest of ["", "index.html", "sub/", "sub//"]) await followLinksAt(slashes + rest, `/${rest}`);
  }
} finally {
  await close();
}
