// Serves the built site, and drives it through DevTools, for what a page test can't do.
import assert from "node:assert/strict";
import { spawn } from "node:child_process";
import { once } from "node:events";
import fs from "node:fs";
import http from "node:http";
import os from "node:os";
import path from "node:path";
import { setTimeout as sleep } from "node:timers/promises";

const types = { ".html": "text/html", ".js": "text/javascript", ".css": "text/css", ".wasm": "application/wasm" };

// The site is at the top, and in the folder /sub. Several slashes are taken for one.
function serve(request, response) {
  const name = request.url.split("?")[0].replace(/^\/+sub\//, "/").replace(/\/$/, "/index.html");
  fs.readFile(path.join(process.env.SITE, name), (error, bytes) => {
    response.writeHead(error ? 404 : 200, { "content-type": types[path.extname(name)] ?? "text/plain" });
    response.end(bytes);
  });
}

export async function launch(flags = []) {
  const server = http.createServer(serve).unref();
  await once(server.listen(0, "127.0.0.1"), "listening");
  const origin = `http://127.0.0.1:${server.address().port}`;

  const profile = fs.mkdtempSync(path.join(os.tmpdir(), "hollow-block-mask-"));
  const usual = ["--headless", "--no-sandbox", "--remote-debugging-pipe", "--window-size=900,700"];
  const chromium = spawn(
    process.env.CHROME_PATH ?? process.env.CHROME ?? "chromium",
    [...usual, ...flags, `--user-data-dir=${profile}`],
    { stdio: ["ignore", "ignore", "ignore", "pipe", "pipe"], timeout: 300_000 },
  );
  const gone = once(chromium, "exit").then(() => ({ error: "Chromium has gone" }));

  const waiting = new Map();
  let unread = "";
  chromium.stdio[4].setEncoding("utf8").on("data", (text) => {
    const messages = (unread + text).split("\0");
    unread = messages.pop();
    for (const message of messages.map((json) => JSON.parse(json))) waiting.get(message.id)?.(message);
  });

  function ask(method, params, sessionId) {
    const id = waiting.size + 1;
    const reply = new Promise((resolve) => waiting.set(id, resolve));
    chromium.stdio[3].write(JSON.stringify({ id, method, params, sessionId }) + "\0");
    return Promise.race([reply, gone]);
  }

  async function sendToBrowser(method, params, sessionId) {
    const { result, error } = await ask(method, params, sessionId);
    assert.equal(error, undefined);
    return result;
  }

  const { targetId } = await sendToBrowser("Target.createTarget", { url: "about:blank" });
  const { sessionId } = await sendToBrowser("Target.attachToTarget", { targetId, flatten: true });
  const send = (method, params) => sendToBrowser(method, params, sessionId);

  async function evaluate(expression) {
    const { result, exceptionDetails } =
      await send("Runtime.evaluate", { expression, returnByValue: true, awaitPromise: true });
    assert.equal(exceptionDetails?.exception.description, undefined);
    return result.value;
  }

  async function until(condition) {
    for (let tries = 0; tries < 300; tries++) {
      if (await evaluate(condition)) return;
      await sleep(100);
    }

    assert.fail(`This never came true: ${condition}`);
  }

  // The blank page comes between, so that the same address is loaded afresh.
  async function open(address) {
    await send("Page.navigate", { url: "about:blank" });
    await send("Page.navigate", { url: origin + address });
    await until(`document.querySelector("canvas") != null`);
  }

  async function close() {
    await ask("Browser.close");
    await gone;
    await fs.promises.rm(profile, { recursive: true, force: true, maxRetries: 10 });
  }

  return { origin, sendToBrowser, send, evaluate, until, open, close };
}
