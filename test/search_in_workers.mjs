#!/usr/bin/env node
// A page test has no real workers and no real clock. So this runs the largest searches on the built
// site in Chromium, checks that the page goes on drawing meanwhile, and prints how long each took.
import assert from "node:assert/strict";
import { spawn } from "node:child_process";
import { once } from "node:events";
import { mkdtempSync, readFile, rmSync } from "node:fs";
import { createServer } from "node:http";
import { tmpdir } from "node:os";
import { join } from "node:path";
import { setTimeout as sleep } from "node:timers/promises";

const kinds = { W: "wash", P: "pack", Z: "sterilize", S: "store", "#": "worktop" };

// The counter runs along the top wall from column 5, and all of it is on plumbing.
function planOf(room, chairColumns, counter) {
  const piece = (kind, x, y) => ({ kind, corner: { x, y }, facing: "south" });
  const tops = [...counter].map((letter, offset) => piece(kinds[letter], 4 + offset, 0));
  const chairs = chairColumns.map(column => piece("chair", column - 1, 5));
  return { room, pieces: [piece("entrance", 0, 4), ...chairs, ...tops], plumbing: tops.map(top => top.corner) };
}

const twelvePlaces = planOf({ columns: 20, rows: 8 }, [11], "W##P##Z##S##");
const largestFloor = planOf({ columns: 30, rows: 14 }, [7, 16, 27], "W#Z#P#S#");

const server = createServer((request, response) => {
  const path = request.url === "/" ? "/index.html" : request.url;
  const type = { html: "text/html", js: "text/javascript" }[path.split(".").pop()];
  readFile(join(process.env.SITE, path), (error, bytes) =>
    response.writeHead(error ? 404 : 200, type && { "content-type": type }).end(bytes));
}).listen(0, "127.0.0.1");
await once(server, "listening");

const profile = mkdtempSync(join(tmpdir(), "search-"));
const browser = spawn(
  process.env.CHROME_PATH ?? "chromium",
  ["--headless", "--no-sandbox", "--remote-debugging-pipe", `--user-data-dir=${profile}`],
  { stdio: ["ignore", "ignore", "ignore", "pipe", "pipe"], timeout: 240_000 },
);
const closed = once(browser, "close");

// Chromium's DevTools protocol is JSON, with a zero after each message.
const waiting = [];
let unread = "";
browser.stdio[4].setEncoding("utf8").on("data", text => {
  const messages = (unread + text).split("\0");
  unread = messages.pop();
  for (const message of messages.map(it => JSON.parse(it))) waiting[message.id]?.(message);
});

async function send(method, params, sessionId) {
  browser.stdio[3].write(JSON.stringify({ id: waiting.length, method, params, sessionId }) + "\0");
  const reply = await Promise.race([new Promise(resolve => waiting.push(resolve)), closed]);
  assert(reply.result && !reply.result.exceptionDetails, JSON.stringify(reply));
  return reply.result;
}

const { targetId } = await send("Target.createTarget", { url: "about:blank" });
const { sessionId } = await send("Target.attachToTarget", { targetId, flatten: true });

async function inPage(code, ...values) {
  const expression = `(${code})(...${JSON.stringify(values)})`;
  const reply = await send("Runtime.evaluate", { expression, awaitPromise: true, returnByValue: true }, sessionId);
  return reply.result.value;
}

async function visit() {
  await send("Page.navigate", { url: `http://127.0.0.1:${server.address().port}/` }, sessionId);
  while (await inPage(() => document.readyState !== "complete")) await sleep(50);
}

// Watches a search frame by frame, until its progress bar goes.
async function watch(stopAfter) {
  const frame = () => new Promise(requestAnimationFrame);
  const texts = selector => [...document.querySelectorAll(selector)].map(it => it.textContent.trim());
  const button = document.querySelector(".search-bar button");
  const began = performance.now(), progress = new Set();
  let last = began, longestPause = 0;
  button.click();
  await frame();
  while (document.querySelector("progress")) {
    progress.add(document.querySelector("progress").value);
    if (progress.size === stopAfter) button.click();
    await frame();
    longestPause = Math.max(longestPause, performance.now() - last);
    last = performance.now();
  }

  if (stopAfter) await new Promise(resolve => setTimeout(resolve, 2000));
  return {
    time: last - began,
    longestPause,
    steps: progress.size,
    status: texts("#search-status")[0],
    figures: texts(".layout:has(.moves) .value"),
    columns: ["wash", "pack", "sterilize", "store"].map(kind =>
      document.querySelector(`.layout:has(.moves) .furniture.${kind}`)?.transform.baseVal[0].matrix.e / 60 + 0.5),
  };
}

async function search(name, plan, stopAfter) {
  await inPage(text => localStorage.setItem("instrument-routes", text), JSON.stringify(plan));
  await visit();
  const seen = await inPage(watch, stopAfter);
  console.log(`${name}: ${Math.round(seen.time)} ms, longest pause ${Math.round(seen.longestPause)} ms`);
  return seen;
}

try {
  await visit();
  const whole = await search("12 places", twelvePlaces);
  assert.equal(whole.status, "11,880 arrangements were allowed. The best is better than yours.");
  assert.deepEqual(whole.columns, [11, 12, 13, 14]);
  assert.deepEqual(whole.figures, ["0", "0.0 m", "0.0 m", "7.2 m"]);
  assert(whole.steps > 20 && whole.longestPause < whole.time / 4, "the page froze");

  const stopped = await search("12 places, stopped", twelvePlaces, 3);
  assert.deepEqual([stopped.status, stopped.figures], ["The search was stopped.", []]);

  const largest = await search("3 chairs and 8 places on the largest floor", largestFloor);
  assert.equal(largest.status, "1,680 arrangements were allowed. The best is better than yours.");
} finally {
  browser.kill();
  await closed;
  server.close();
  rmSync(profile, { recursive: true, force: true, maxRetries: 5 });
}
