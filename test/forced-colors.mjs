#!/usr/bin/env node
// Looks at the built page with forced colors on, which a page test can't turn on.
import assert from "node:assert/strict";
import { spawn } from "node:child_process";
import { once } from "node:events";
import { mkdtempSync, readFile, rmSync } from "node:fs";
import { createServer } from "node:http";
import { tmpdir } from "node:os";
import { join } from "node:path";

const server = createServer((request, response) => {
  const name = new URL(request.url, process.env.URL).pathname.replace(/\/$/, "/index.html");
  readFile(join(process.env.SITE, name), (missing, bytes) => {
    const type = name.endsWith(".js") ? "text/javascript" : "text/html";
    response.writeHead(missing ? 404 : 200, { "content-type": type }).end(bytes);
  });
}).listen(process.env.PORT, "127.0.0.1");

// Chromium's DevTools protocol has JSON messages that end in a zero byte.
const profile = mkdtempSync(join(tmpdir(), "forced-colors-"));
const chromium = spawn(
  process.env.CHROME_PATH || "chromium",
  ["--headless", "--no-sandbox", "--remote-debugging-pipe", `--user-data-dir=${profile}`],
  { stdio: ["ignore", "ignore", "ignore", "pipe", "pipe"], timeout: 120_000 },
);
const replies = [];
let unread = "", sessionId;
chromium.stdio[4].setEncoding("utf8").on("data", (text) => {
  const messages = (unread + text).split("\0");
  unread = messages.pop();
  for (const message of messages.map((json) => JSON.parse(json))) replies[message.id - 1]?.(message);
});
const closed = once(chromium, "close");

async function send(method, params) {
  const reply = new Promise((resolve) => replies.push(resolve));
  chromium.stdio[3].write(JSON.stringify({ id: replies.length, method, params, sessionId }) + "\0");
  const { result, error } = await Promise.race([reply, closed.then(() => ({ error: "closed" }))]);
  assert.ok(result && !result.exceptionDetails, JSON.stringify(error ?? result));
  return result;
}

async function inPage(run, ...values) {
  const expression = `(${run})(...${JSON.stringify(values)})`;
  const reply = await send("Runtime.evaluate", { expression, awaitPromise: true, returnByValue: true });
  return reply.result.value;
}

async function open(link) {
  await send("Page.navigate", { url: `${process.env.URL}/?${replies.length}#${link}` });
  await inPage(async () => {
    while (!document.querySelector(".entry")) await new Promise(requestAnimationFrame);
  });
}

async function setTheme(scheme, forced) {
  const features = [
    { name: "prefers-color-scheme", value: scheme },
    { name: "forced-colors", value: forced },
  ];
  await send("Emulation.setEmulatedMedia", { features });
  await inPage(() => Promise.allSettled(document.getAnimations().map((change) => change.finished)));
}

// For each match, "solid" or "dashed" if a line is drawn under it, as a ring's is, or else "none".
function lines(selector) {
  return inPage((selector) => [...document.querySelectorAll(selector)].map((element) => {
    const style = getComputedStyle(element);
    return /^rgba.*, 0\)$/.test(style.borderBottomColor) ? "none" : style.borderBottomStyle;
  }), selector);
}

// For each match, its text's contrast with what's behind it, from 1 to 21.
function contrasts(selector) {
  return inPage((selector) => {
    const pen = new OffscreenCanvas(1, 1).getContext("2d");
    const paint = (color) => {
      pen.fillStyle = color;
      pen.fillRect(0, 0, 1, 1);
      const [red, green, blue] = [...pen.getImageData(0, 0, 1, 1).data]
        .map((level) => level <= 10 ? level / 3294 : ((level / 255 + 0.055) / 1.055) ** 2.4);
      return 0.2126 * red + 0.7152 * green + 0.0722 * blue + 0.05;
    };
    const paintBehind = (element) => {
      if (element.parentElement) paintBehind(element.parentElement);
      return paint(getComputedStyle(element).backgroundColor);
    };
    return [...document.querySelectorAll(selector)].map((element) => {
      const [back, front] = [paintBehind(element), paint(getComputedStyle(element).color)];
      return Math.max(back / front, front / back);
    });
  }, selector);
}

const threePlanes = "2_1_-1_1~1_-1_2_5~-1_2_1_6";
const easyToRead = 7; // This is WCAG's enhanced contrast.

async function checkFirstStep(scheme) {
  await setTheme(scheme, "active");
  await open(`${threePlanes}.0_1.1`);
  const ringed = (rings) => Object.assign(Array(12).fill("none"), rings);
  assert.deepEqual(await lines(".rows .entry > span"), ringed({ 0: "solid", 4: "dashed" }));
  assert.deepEqual(await lines(".journal li:nth-child(1) .entry > span"), ringed({}));
  assert.deepEqual(await lines(".journal li:nth-child(2) .entry > span"), ringed({ 0: "solid" }));
  const [name, count] = await contrasts(".routes .name > *");
  assert.ok(name >= easyToRead && count >= easyToRead, `contrasts of ${name} and ${count}`);
}

try {
  const { targetId } = await send("Target.createTarget", { url: "about:blank" });
  ({ sessionId } = await send("Target.attachToTarget", { targetId, flatten: true }));
  for (const scheme of ["light", "dark"]) await checkFirstStep(scheme);
} finally {
  server.close();
  chromium.kill();
  await closed;
  rmSync(profile, { recursive: true, force: true, maxRetries: 5 });
}
