#!/usr/bin/env node
// Prints a floor of every size on A4, which takes some minutes. From the project's top, run:
//     stet build && SITE=site/tmp/site slow/print_every_size.mjs
import { close } from "../test/support/chromium.mjs";
import { printTallestLayouts } from "../test/support/printing.mjs";

try {
  for (let columns = 6; columns <= 30; columns++) {
    for (let rows = 3; rows <= 14; rows++) await printTallestLayouts(columns, rows);
    console.log(`${columns} columns: whole at every width`);
  }
} finally {
  await close();
}
