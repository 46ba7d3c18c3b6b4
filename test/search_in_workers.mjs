#!/usr/bin/env node
// A page test has no real workers and no real clock. So this runs the largest searches on the built
// site in Chromium, checks that the page goes on drawing meanwhile, and prints how long each took.
import assert from "node:assert/strict";
import { close, inPage, openPlan } from "./support/chromium.mjs";
import { piece } from "./support/plans.mjs";

const kinds = { W: "wash", P: "pack", Z: "sterilize", S: "store", "#": "worktop" };

// The counter runs along the top wall from column 5, and all of it is on plumbing.
function planOf(room, chairColumns, counter) {
  const tops = [...counter].map((letter, offset) => piece(kinds[letter], 5 + offset, 1));
  const chairs = chairColumns.map(column => piece("chair", column, 6));
  return { room, pieces: [piece("entrance", 1, 5), ...chairs, ...tops], plumbing: tops.map(top => top.corner) };
}

const twelvePlaces = planOf({ columns: 20, rows: 8 }, [11], "W##P##Z##S##");
const largestFloor = planOf({ columns: 30, rows: 14 }, [7, 16, 27], "W#Z#P#S#");

// Watches a search frame by frame, until its progress bar goes.
async function watch(stopAfter) {
  const frame = () => new Promise(requestAnimationFrame);
  const texts = selector => [...document.querySelectorAll(selector)].map(it => it.textContent.trim());
  const button = document.querySelector(".search-bar button");
  const began = performance.now(), progress = new Set();
  let last = began, longestPause = 0;
  button.click();
  await frame();
  while (document.querySelector("progress")) {
    progress.add(document.querySelector("progress").value);
    if (progress.size === stopAfter) button.click();
    await frame();
    longestPause = Math.max(longestPause, performance.now() - last);
    last = performance.now();
  }

  if (stopAfter) await new Promise(resolve => setTimeout(resolve, 2000));
  return {
    time: last - began,
    longestPause,
    steps: progress.size,
    status: texts("#search-status")[0],
    figures: texts(".layout:has(.moves) .value"),
    columns: ["wash", "pack", "sterilize", "store"].map(kind =>
      document.querySelector(`.layout:has(.moves) .furniture.${kind}`)?.transform.baseVal[0].matrix.e / 60 + 0.5),
  };
}

async function search(name, plan, stopAfter) {
  await openPlan(plan);
  const seen = await inPage(watch, stopAfter);
  console.log(`${name}: ${Math.round(seen.time)} ms, longest pause ${Math.round(seen.longestPause)} ms`);
  return seen;
}

try {
  const whole = await search("12 places", twelvePlaces);
  assert.equal(whole.status, "11,880 arrangements were allowed. The best is better than yours.");
  assert.deepEqual(whole.columns, [11, 12, 13, 14]);
  assert.deepEqual(whole.figures, ["0", "0.0 m", "0.0 m", "7.2 m"]);
  assert(whole.steps > 20 && whole.longestPause < whole.time / 4, "the page froze");

  const stopped = await search("12 places, stopped", twelvePlaces, 3);
  assert.deepEqual([stopped.status, stopped.figures], ["The search was stopped.", []]);

  const largest = await search("3 chairs and 8 places on the largest floor", largestFloor);
  assert.equal(largest.status, "1,680 arrangements were allowed. The best is better than yours.");
} finally {
  await close();
}
