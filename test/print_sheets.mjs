#!/usr/bin/env node
// A page test can't see where a sheet of paper ends. So this prints the built site on A4.
import assert from "node:assert/strict";
import { close, inPage, openPlan } from "./support/chromium.mjs";
import { piece } from "./support/plans.mjs";
import { findBestCounter, print, printLayouts, printTallestLayouts } from "./support/printing.mjs";

function deepFloor(columns, hasEntrance = true) {
  const counter = ["wash", "sterilize", "pack", "store"].map((kind, index) => piece(kind, index + 1, 1));
  const chairs = [3, 6, 9].map(row => piece("chair", 3, row, "east"));
  const entrance = hasEntrance ? [piece("entrance", 1, 14)] : [];
  return { room: { columns, rows: 14 }, pieces: [...counter, ...chairs, ...entrance], plumbing: [counter[0].corner] };
}

try {
  // A new browser shows "The narrow floor".
  const example = await print("#swaps :is(h2, .value, tbody tr)");
  assert.equal(example.sheets, 3);
  assert.deepEqual(example.parts.map(it => it.sheet), Array(1 + 12 + 6).fill(2));

  // This is the end of README.md's example.
  await inPage(() => document.querySelector(".layout button").click());
  await findBestCounter();
  const improved = await print(".totals dd, .layout h3, .swap-table, .notes h2");
  assert.equal(improved.sheets, 3);
  assert.deepEqual(improved.parts.slice(0, 4).map(it => it.text), ["4", "2.4 m", "0.0 m", "As drawn"]);
  assert.deepEqual(improved.parts.map(it => it.sheet), [1, 1, 1, 2, 2, 2, 2, 3]);

  await openPlan(deepFloor(6));
  assert.deepEqual(await printLayouts("3.6 by 8.4 m"), [
    "Would swapping two stations help?", "Yes. The best is to swap Pack and Sterilize.",
    "As drawn", "1", "5.4 m", "0.6 m", "32.4 m",
    "Swap Pack and Sterilize", "1", "5.4 m", "0.0 m", "28.8 m",
    "Swap Sterilize and Store", "1", "6.0 m", "0.6 m", "28.8 m",
  ]);

  await openPlan(deepFloor(6));
  assert.deepEqual((await print("#swaps tbody tr")).parts.map(it => it.sheet), Array(6).fill(3));

  for (const columns of [6, 7, 8]) {
    await openPlan(deepFloor(columns));
    await printLayouts(`${columns} columns`);
    await openPlan(deepFloor(columns));
    await findBestCounter();
    assert.equal((await printLayouts(`${columns} columns, searched`))[12], "Best counter");
    await openPlan(deepFloor(columns, false));
    assert.match((await printLayouts(`${columns} columns, with a warning`))[2], /^Some routes can't be walked/);
  }

  // A drawing's height goes by the floor's shape. slow/print_every_size.mjs has the rest of them.
  for (const columns of [6, 8, 12, 30]) {
    for (const rows of [3, 10, 14]) await printTallestLayouts(columns, rows);
  }
} finally {
  await close();
}
