// Serves the built site, and opens it in Chromium for a script, which has to call `close`.
import assert from "node:assert/strict";
import { spawn } from "node:child_process";
import { once } from "node:events";
import { mkdtempSync, readFile, rmSync } from "node:fs";
import { createServer } from "node:http";
import { tmpdir } from "node:os";
import { join } from "node:path";
import { setTimeout as sleep } from "node:timers/promises";

const server = createServer((request, response) => {
  const path = request.url === "/" ? "/index.html" : request.url;
  const type = { html: "text/html", js: "text/javascript" }[path.split(".").pop()];
  readFile(join(process.env.SITE, path), (error, bytes) =>
    response.writeHead(error ? 404 : 200, type && { "content-type": type }).end(bytes));
}).listen(0, "127.0.0.1");
await once(server, "listening");

const profile = mkdtempSync(join(tmpdir(), "planner-"));
const browser = spawn(
  process.env.CHROME_PATH ?? "chromium",
  ["--headless", "--no-sandbox", "--remote-debugging-pipe", `--user-data-dir=${profile}`],
  { stdio: ["ignore", "ignore", "pipe", "pipe", "pipe"], timeout: 900_000 },
);

// Chromium's helpers go on writing to the profile after it has ended. They share its standard
// error, so with that as a pipe, "close" waits for them too.
browser.stderr.resume();
const closed = once(browser, "close");

// Chromium's DevTools protocol is JSON, with a zero after each message.
const waiting = [];
let unread = "";
browser.stdio[4].setEncoding("utf8").on("data", text => {
  const messages = (unread + text).split("\0");
  unread = messages.pop();
  for (const message of messages.map(it => JSON.parse(it))) waiting[message.id]?.(message);
});

async function send(method, params, sessionId) {
  browser.stdio[3].write(JSON.stringify({ id: waiting.length, method, params, sessionId }) + "\0");
  const reply = await Promise.race([new Promise(resolve => waiting.push(resolve)), closed]);
  assert(reply.result && !reply.result.exceptionDetails, JSON.stringify(reply));
  return reply.result;
}

const { targetId } = await send("Target.createTarget", { url: "about:blank" });
const { sessionId } = await send("Target.attachToTarget", { targetId, flatten: true });

export const command = (method, params) => send(method, params, sessionId);

export async function inPage(code, ...values) {
  const expression = `(${code})(...${JSON.stringify(values)})`;
  const reply = await command("Runtime.evaluate", { expression, awaitPromise: true, returnByValue: true });
  return reply.result.value;
}

async function visit() {
  await command("Page.navigate", { url: `http://127.0.0.1:${server.address().port}/` });
  while (await inPage(() => document.readyState !== "complete")) await sleep(50);
}

export async function openPlan(plan) {
  await inPage(text => localStorage.setItem("instrument-routes", text), JSON.stringify(plan));
  await visit();
}

export async function close() {
  browser.kill();
  await closed;
  server.close();
  rmSync(profile, { recursive: true, force: true, maxRetries: 5 });
}

await visit();
