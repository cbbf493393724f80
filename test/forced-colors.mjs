#!/usr/bin/env node
// Looks at the built page with forced colors on, which a page test can't turn on.
import assert from "node:assert/strict";
import { spawn } from "node:child_process";
import { once } from "node:events";
import { mkdtempSync, readFile } from "node:fs";
import { rm } from "node:fs/promises";
import { createServer } from "node:http";
import { tmpdir } from "node:os";
import { join } from "node:path";

const server = createServer((request, response) => {
  const name = new URL(request.url, origin).pathname.replace(/\/$/, "/index.html");
  readFile(join(process.env.SITE, name), (missing, bytes) => {
    const type = name.endsWith(".js") ? "text/javascript" : "text/html";
    response.writeHead(missing ? 404 : 200, { "content-type": type }).end(bytes);
  });
}).listen(0, "127.0.0.1");
await once(server, "listening");
const origin = `http://127.0.0.1:${server.address().port}`;

// Chromium's DevTools protocol has JSON messages that end in a zero byte.
const profile = mkdtempSync(join(tmpdir(), "forced-colors-"));
const chromium = spawn(
  process.env.CHROME_PATH || "chromium",
  ["--headless", "--no-sandbox", "--remote-debugging-pipe", `--user-data-dir=${profile}`],
  { stdio: ["ignore", "ignore", "ignore", "pipe", "pipe"], timeout: 120_000 },
);
const replies = [];
let unread = "", sessionId;
chromium.stdio[4].setEncoding("utf8").on("data", (text) => {
  const messages = (unread + text).split("\0");
  unread = messages.pop();
  for (const reply of messages.map((json) => JSON.parse(json))) replies[reply.id - 1]?.(reply);
});
const closed = once(chromium, "close");

async function send(method, params) {
  const reply = new Promise((resolve) => replies.push(resolve));
  chromium.stdio[3].write(JSON.stringify({ id: replies.length, method, params, sessionId }) + "\0");
  const { result, error } = await Promise.race([reply, closed.then(() => ({ error: "closed" }))]);
  assert.ok(result && !result.exceptionDetails, JSON.stringify(error ?? result));
  return result;
}

async function inPage(run, ...values) {
  const expression = `(${run})(...${JSON.stringify(values)})`;
  const request = { expression, awaitPromise: true, returnByValue: true };
  return (await send("Runtime.evaluate", request)).result.value;
}

async function open(link) {
  await send("Page.navigate", { url: `${origin}/?${replies.length}#${link}` });
  await inPage(async () => {
    while (!document.querySelector(".entry")) await new Promise(requestAnimationFrame);
  });
}

async function setTheme(scheme, forced) {
  const features = [
    { name: "prefers-color-scheme", value: scheme },
    { name: "forced-colors", value: forced },
  ];
  await send("Emulation.setEmulatedMedia", { features });
  await inPage(() => Promise.allSettled(document.getAnimations().map((change) => change.finished)));
}

// For each match, "solid" or "dashed" if a line is drawn under it, as a ring's is, or else "none".
function lines(selector) {
  return inPage((selector) => [...document.querySelectorAll(selector)].map((element) => {
    const style = getComputedStyle(element);
    return /^rgba.*, 0\)$/.test(style.borderBottomColor) ? "none" : style.borderBottomStyle;
  }), selector);
}

// Each text in the matches that has less than WCAG's enhanced contrast with what's behind it.
function faintTexts(selector) {
  return inPage((selector) => {
    const pen = new OffscreenCanvas(1, 1).getContext("2d");
    const paint = (color) => {
      pen.fillStyle = color;
      pen.fillRect(0, 0, 1, 1);
      const [red, green, blue] = [...pen.getImageData(0, 0, 1, 1).data]
        .map((level) => level <= 10 ? level / 3294 : ((level / 255 + 0.055) / 1.055) ** 2.4);
      return 0.2126 * red + 0.7152 * green + 0.0722 * blue + 0.05;
    };
    const paintBehind = (element) => {
      if (element.parentElement) paintBehind(element.parentElement);
      return paint(getComputedStyle(element).backgroundColor);
    };
    const hasText = (element) => [...element.childNodes].some((node) => node.wholeText?.trim());
    return [...document.querySelectorAll(selector)].filter(hasText).filter((element) => {
      const [back, front] = [paintBehind(element), paint(getComputedStyle(element).color)];
      return Math.max(back / front, front / back) < 7;
    }).map((element) => element.textContent);
  }, selector);
}

const threePlanes = "2_1_-1_1~1_-1_2_5~-1_2_1_6";

async function checkFirstStep(scheme) {
  await setTheme(scheme, "active");
  await open(`${threePlanes}.0_1.1`);
  const ringed = (rings) => Object.assign(Array(12).fill("none"), rings);
  assert.deepEqual(await lines(".rows .entry > span"), ringed({ 0: "solid", 4: "dashed" }));
  assert.deepEqual(await lines(".journal li:nth-child(1) .entry > span"), ringed({}));
  assert.deepEqual(await lines(".journal li:nth-child(2) .entry > span"), ringed({ 0: "solid" }));
  assert.deepEqual(await faintTexts(".routes *"), []);
}

// Between them, these have each kind of step, result and form, and a row that isn't drawn.
const screens = [
  [`${threePlanes}.0_0.9`],
  [`${threePlanes}.0_9.9`, "Check my working", "Check it"],
  [`${threePlanes}.1_2.1.2~0_combine_0_1_2_-1`],
  [`${threePlanes}.1_1.1.1~0_swap_0_2`, "Make my own move", "Combine"],
  ["1_2_3~2_4_6.0_1.1"],
  ["2_4_5~3_6_7.0_9.9", "Enter a system"],
];

async function checkScreen(scheme, [link, ...buttons]) {
  await open(link);
  for (const label of buttons) {
    await inPage((label) => {
      [...document.querySelectorAll("button")].find((one) => one.textContent === label).click();
      return new Promise(requestAnimationFrame);
    }, label);
  }

  // Forced colors give a control an edge, and mustn't draw any other line or lose one.
  const markable = "main :not(button, input, select, [role=tooltip])";
  await setTheme(scheme, "none");
  const ordinary = await lines(markable);
  await setTheme(scheme, "active");
  assert.deepEqual(await lines(markable), ordinary, `${link} has other lines when ${scheme}`);
  assert.deepEqual(await faintTexts("main :not(:disabled, svg *)"), []);

  const [chosen, other] = await inPage(() => ["true", "false"].map((state) => {
    const name = document.querySelector(`.routes [aria-pressed=${state}]`) ?? document.body;
    return getComputedStyle(name).backgroundColor.match(/\d+/g).slice(0, 3);
  }));
  assert.notDeepEqual(chosen, other, `${link} doesn't show which route is chosen when ${scheme}`);
}

try {
  const { targetId } = await send("Target.createTarget", { url: "about:blank" });
  ({ sessionId } = await send("Target.attachToTarget", { targetId, flatten: true }));
  for (const scheme of ["light", "dark"]) {
    for (const screen of screens) await checkScreen(scheme, screen);
    await checkFirstStep(scheme);
  }
} finally {
  server.close();

  // This has Chromium shut down in good order. If it's killed, its helpers go on writing files.
  chromium.stdio[3].end();
  await closed;
  await rm(profile, { recursive: true, maxRetries: 10 });
}
