#!/usr/bin/env node
// Restarts Chromium's graphics process under the built page, and checks that the picture is back a
// second after the browser has restored it. A page test has no way to wipe a 2D canvas.
import assert from "node:assert/strict";
import { spawn } from "node:child_process";
import { once } from "node:events";
import { mkdtempSync, readFileSync, rmSync } from "node:fs";
import { createServer } from "node:http";
import { tmpdir } from "node:os";
import { extname, join } from "node:path";
import { setTimeout as sleep } from "node:timers/promises";

const types = { ".html": "text/html", ".js": "text/javascript", ".wasm": "application/wasm" };

const server = createServer((request, response) => {
  const path = request.url === "/" ? "index.html" : request.url;
  try {
    const body = readFileSync(join(process.env.SITE, path));
    response.writeHead(200, { "content-type": types[extname(path)] ?? "text/plain" }).end(body);
  } catch {
    response.writeHead(404).end();
  }
});

// Runs `use` on a page that has opened a saved log. Each has a browser of its own, since Chromium
// gives up on a graphics process that keeps crashing.
async function withGame(log, use) {
  const profile = mkdtempSync(join(tmpdir(), "dune-"));
  const chromium = spawn(process.env.CHROME_PATH ?? "chromium", [
    "--headless", "--no-sandbox", "--remote-debugging-pipe", `--user-data-dir=${profile}`,
    "--use-angle=swiftshader", "--enable-unsafe-swiftshader", "--ignore-gpu-blocklist",
    "--enable-gpu-rasterization", "--force-prefers-reduced-motion", "--window-size=700,600",
  ], { stdio: ["ignore", "ignore", "ignore", "pipe", "pipe"] });

  const waiting = new Map();
  let unread = "", lastId = 0;
  chromium.stdio[4].on("data", bytes => {
    const messages = (unread + bytes).split("\0");
    unread = messages.pop();
    for (const reply of messages.map(text => JSON.parse(text))) waiting.get(reply.id)?.(reply);
  });

  const send = (method, params, sessionId) => new Promise((resolve, reject) => {
    waiting.set(++lastId, ({ result, error }) => error ? reject(error) : resolve(result));
    chromium.stdio[3].write(JSON.stringify({ id: lastId, method, params, sessionId }) + "\0");
  });

  try {
    const { targetId } = await send("Target.createTarget", { url: "about:blank" });
    const { sessionId } = await send("Target.attachToTarget", { targetId, flatten: true });
    const run = async code => {
      const options = { expression: `(${code})()`, awaitPromise: true, returnByValue: true };
      const { result, exceptionDetails } = await send("Runtime.evaluate", options, sessionId);
      assert.equal(exceptionDetails, undefined);
      return result.value;
    };

    const source = `localStorage["dune-season"] = '{"site":"crescent","log":"${log}"}'`;
    await send("Page.enable", {}, sessionId);
    await send("Page.addScriptToEvaluateOnNewDocument", { source }, sessionId);
    await send("Page.navigate", { url: `http://127.0.0.1:${server.address().port}/` }, sessionId);
    while (!await run(() => document.querySelector("#ground")?.width > 1000)) await sleep(100);
    await use({ run, crash: () => send("Browser.crashGpuProcess") });
  } finally {
    send("Browser.close");
    await once(chromium, "exit");
    rmSync(profile, { recursive: true, force: true, maxRetries: 5 });
  }
}

// These two run in the page. Reading a canvas directly would take it off the graphics process.
function look() {
  const paint = [...document.querySelectorAll("canvas")].map(canvas => {
    const pen = new OffscreenCanvas(canvas.width, canvas.height).getContext("2d");
    pen.drawImage(canvas, 0, 0);
    const bytes = pen.getImageData(0, 0, canvas.width, canvas.height).data;
    return [canvas.id, bytes.reduce((sum, byte) => sum + byte)];
  });

  const [place, panel] = [document.querySelector("#action"), document.querySelector(".panel")];
  return { paint: Object.fromEntries(paint), words: place.ariaLabel + panel.textContent };
}

function awaitRestoring() {
  window.restored = Promise.all([...document.querySelectorAll("canvas")].map(canvas =>
    new Promise(resolve => canvas.addEventListener("contextrestored", resolve))));
}

function clickOn(label) {
  const controls = `[...document.querySelectorAll("button, label")]`;
  return `() => ${controls}.find(control => control.textContent.trim() === "${label}").click()`;
}

async function reset({ run, crash }) {
  await run(awaitRestoring);
  await crash();
  await run(() => window.restored);
  await sleep(1000);
}

// Every canvas is as it was, after one reset and after another.
async function checkStill(log, label) {
  await withGame(log, async game => {
    if (label) await game.run(clickOn(label));
    await sleep(1500);
    const before = await game.run(look);
    assert(before.paint.ground > 0);
    for (const round of [1, 2]) {
      await reset(game);
      assert.deepEqual([log, label, round, await game.run(look)], [log, label, round, before]);
    }
  });
}

async function checkStorm() {
  await withGame("wnes", async game => {
    await game.run(clickOn("Bring on the storm"));
    await reset(game);
    const { paint, words } = await game.run(look);
    assert(paint.ground > 0 && paint.straw > 0 && words.includes("The storm is testing"));
  });
}

// Chromium ends with this script, when its pipe closes.
setTimeout(() => assert.fail("the browser stopped answering"), 180_000).unref();
await once(server.listen(0, "127.0.0.1"), "listening");
try {
  await checkStill("wnes");
  await checkStill("wnes!.", "Stitch a patch");
  await checkStill("wnes!");
  await checkStill("wnes!.!", "If left alone");
  await checkStorm();
} finally {
  server.close();
}
