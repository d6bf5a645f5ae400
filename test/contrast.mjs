#!/usr/bin/env node
// Measures the chart's contrast in the built page. Stet's page tests can't turn on forced colours, so
// this drives Chromium itself.
import assert from "node:assert/strict";
import { spawn } from "node:child_process";
import { once } from "node:events";
import { mkdtempSync, readFile, rmSync } from "node:fs";
import { createServer } from "node:http";
import { tmpdir } from "node:os";
import { extname, join } from "node:path";

const types = { ".html": "text/html", ".css": "text/css", ".js": "text/javascript" };
const server = createServer((request, response) => {
  const file = join(process.env.SITE, request.url === "/" ? "index.html" : request.url);
  readFile(file, (error, body) => {
    response.writeHead(error ? 404 : 200, { "content-type": types[extname(file)] ?? "text/plain" });
    response.end(body);
  });
}).listen(0, "127.0.0.1");

// Chromium's sandbox won't start as root.
const sandbox = process.getuid() === 0 ? ["--no-sandbox"] : [];
const profile = mkdtempSync(join(tmpdir(), "contrast-"));
const chromium = spawn(
  process.env.CHROME_PATH ?? process.env.CHROME ?? "chromium",
  ["--headless", "--remote-debugging-pipe", `--user-data-dir=${profile}`, ...sandbox],
  { stdio: ["ignore", "ignore", "ignore", "pipe", "pipe"], timeout: 240_000 },
);

const replies = [];
let unread = "";
let sessionId;
chromium.stdio[4].setEncoding("utf8").on("data", chunk => {
  const messages = (unread + chunk).split("\0");
  unread = messages.pop();
  for (const message of messages.map(text => JSON.parse(text))) replies[message.id]?.(message);
});
const exited = once(chromium, "exit");

async function send(method, params) {
  const reply = new Promise(resolve => replies.push(resolve));
  const id = replies.length - 1;
  chromium.stdio[3].write(`${JSON.stringify({ id, method, params, sessionId })}\0`);
  const { result, error } = await Promise.race([reply, exited.then(() => ({ error: "it quit" }))]);
  assert(!error && !result.exceptionDetails, `${method}: ${JSON.stringify(error ?? result)}`);
  return result;
}

async function inPage(code, ...args) {
  const expression = `(${code})(...${JSON.stringify(args)})`;
  const reply = await send("Runtime.evaluate", { expression, returnByValue: true, awaitPromise: true });
  return reply.result.value;
}

// Waits until the element is there, and nothing is fading or sliding.
async function settle(selector) {
  const isSettled = wanted => !!document.querySelector(wanted) && !document.getAnimations().length;
  while (!(await inPage(isSettled, selector))) await new Promise(go => setTimeout(go, 100));
}

async function openPaper(forcedColours, scheme) {
  const features = [
    { name: "forced-colors", value: forcedColours },
    { name: "prefers-color-scheme", value: scheme },
  ];
  await send("Page.navigate", { url: "about:blank" });
  await send("Emulation.setEmulatedMedia", { features });
  await send("Page.navigate", { url: `http://127.0.0.1:${server.address().port}/` });
  await settle(".dots path");
}

// The pixel in an element's top left corner, where nothing is printed.
async function paperUnder(selector) {
  const corner = await inPage(wanted => {
    const box = document.querySelector(wanted).getBoundingClientRect();
    return { x: box.x + scrollX, y: box.y + scrollY };
  }, selector);
  const clip = { ...corner, width: 1, height: 1, scale: 1 };
  return inPage(async png => {
    const bytes = Uint8Array.from(atob(png), letter => letter.charCodeAt(0));
    const pen = new OffscreenCanvas(1, 1).getContext("2d");
    pen.drawImage(await createImageBitmap(new Blob([bytes])), 0, 0);
    return [...pen.getImageData(0, 0, 1, 1).data.slice(0, 3)];
  }, (await send("Page.captureScreenshot", { clip })).data);
}

// The colour that each match is drawn in, laid over this background.
async function inks(selector, background) {
  const paints = await inPage(wanted => [...document.querySelectorAll(wanted)].map(shape => {
    const { backgroundColor, fill, stroke, opacity } = getComputedStyle(shape);
    const isLine = shape.matches("#ring, .leader");
    return [shape instanceof HTMLElement ? backgroundColor : isLine ? stroke : fill, Number(opacity)];
  }), selector);
  assert(paints.length > 0, `nothing matches ${selector}`);
  return paints.map(([paint, opacity]) => {
    const [red, green, blue, alpha = 1] = paint.match(/[\d.]+/g).map(Number);
    const cover = alpha * opacity;
    return [red, green, blue].map((part, i) => part * cover + background[i] * (1 - cover));
  });
}

// As WCAG defines it.
function contrast(...colours) {
  const linear = part => (part <= 0.04045 ? part / 12.92 : ((part + 0.055) / 1.055) ** 2.4);
  const [a, b] = colours.map(colour => {
    const [red, green, blue] = colour.map(part => linear(part / 255));
    return 0.2126 * red + 0.7152 * green + 0.0722 * blue + 0.05;
  });
  return Math.max(a / b, b / a);
}

async function expectContrast(theme, selector, background, least = 4.5) {
  const worst = Math.min(...(await inks(selector, background)).map(ink => contrast(ink, background)));
  if (worst >= least) return;
  console.error(`${theme}: ${selector} has a contrast of ${worst.toFixed(2)}, and needs ${least}`);
  process.exitCode = 1;
}

async function click(selector, words) {
  await inPage((wanted, text) => {
    [...document.querySelectorAll(wanted)].find(match => match.textContent === text).click();
  }, selector, words);
}

const shapes = ":is(text, tspan, path, circle)";

// With somebody accused and a row lit, in an order that has an axis and in the one that has bibs.
async function checkTheme(forcedColours, scheme) {
  const theme = `${forcedColours === "active" ? "forced" : "ordinary"} ${scheme}`;
  await openPaper(forcedColours, scheme);
  await inPage(() => document.querySelector("#suspect").focus());
  await send("Input.insertText", { text: "5" });
  await click("button", "Accuse");
  await inPage(() => document.activeElement.blur());
  await settle(".accused");

  const paper = await paperUnder("#chart");
  await expectContrast(theme, `.key svg ${shapes}`, await paperUnder(".key svg"));
  await expectContrast(theme, `#chart ${shapes}`, paper);
  await expectContrast(theme, "[role=tab][aria-selected=true]", paper);

  await click("[role=tab]", "Who was shouting");
  await settle(".bib");
  await expectContrast(theme, `#chart ${shapes}:not(.shouter)`, paper);
  await expectContrast(theme, ".shouter", (await inks(".line-up rect", paper))[0]);

  await inPage(() => document.querySelector("#chart").focus());
  await send("Input.dispatchKeyEvent", { type: "keyDown", key: "ArrowDown" });
  await settle("#ring");
  const litRow = `.ribbon ~ ${shapes}`;
  await expectContrast(theme, litRow, (await inks(".ribbon", paper))[0]);

  // On the ordinary paper, the red ink is 2.9 to 1 against the black.
  const [dot] = await inks(".dots path", paper);
  await expectContrast(theme, `.accused circle, ${litRow}`, dot, 2.5);
  if (forcedColours === "none") {
    const [red] = await inks(".accused circle", paper);
    assert.deepEqual([paper, dot, red], [[243, 236, 218], [33, 29, 26], [194, 42, 28]]);
  }
}

try {
  const { targetId } = await send("Target.createTarget", { url: "about:blank" });
  ({ sessionId } = await send("Target.attachToTarget", { targetId, flatten: true }));
  const size = { width: 1280, height: 1400, deviceScaleFactor: 1, mobile: false };
  await send("Emulation.setDeviceMetricsOverride", size);

  for (const forcedColours of ["active", "none"]) {
    for (const scheme of ["dark", "light"]) await checkTheme(forcedColours, scheme);
  }
} finally {
  chromium.kill();
  await exited;
  server.close();
  rmSync(profile, { recursive: true, force: true, maxRetries: 10 });
}
