// Prints the page to a PDF, and finds out what landed on which sheet.
import assert from "node:assert/strict";
import { command, inPage, openPlan } from "./chromium.mjs";
import { piece } from "./plans.mjs";

export async function findBestCounter() {
  await inPage(async () => {
    document.querySelector(".search-bar button").click();
    do await new Promise(requestAnimationFrame);
    while (document.querySelector("progress"));
  });
}

// A PDF lists the sheet and the place of each element that a link points to.
function linkTo(selector) {
  return [...document.querySelectorAll(selector)].map(element => {
    // Counting the links keeps the ids apart when a page is printed twice.
    element.id ||= `printed${document.links.length}`;
    document.body.append(Object.assign(document.createElement("a"), { href: `#${element.id}`, hidden: true }));
    return { id: element.id, tag: element.localName, text: element.textContent.trim() };
  });
}

// Returns the number of sheets, and each match with the sheet that it starts on, counting from 1.
export async function print(selector) {
  const matches = await inPage(linkTo, selector);
  const pdf = atob((await command("Page.printToPDF", { preferCSSPageSize: true })).data);
  const sheets = [...pdf.matchAll(/(\d+) 0 obj\s*<<\/Type \/Page\s/g)].map(it => it[1]);
  const parts = matches.map(match => {
    const [, sheet, top] = pdf.match(`/${match.id} \\[(\\d+) 0 R /XYZ \\S+ (\\S+)`);
    return { ...match, sheet: sheets.indexOf(sheet) + 1, top };
  });
  return { sheets: sheets.length, parts };
}

// Checks that one sheet has everything from the heading to the last figure, with the three
// layouts side by side. Returns what it says.
export async function printLayouts(name) {
  const { parts } = await print("#swaps :is(h2, .verdict, .alert, h3, .drawing, .value, .moves)");
  assert.deepEqual(parts.map(it => it.sheet), parts.map(() => parts[0].sheet), `${name} is printed in pieces`);
  const tops = parts.filter(it => it.tag === "svg").map(it => it.top);
  assert.deepEqual(tops, [tops[0], tops[0], tops[0]], `${name} doesn't have its layouts side by side`);
  return parts.filter(it => it.tag !== "svg").map(it => it.text);
}

// Prints a floor of this size with its cards at their tallest, with and without a warning. Wash is
// dry, which adds a figure, and the best counter adds a line to the heading and one to its card.
export async function printTallestLayouts(columns, rows) {
  const pieces = [
    piece("wash", 1, 1), piece("pack", 2, 1), piece("worktop", 3, 1), piece("chair", 4, 1, "east"),
    piece("sterilize", 1, 3, "north"), piece("store", 2, 3, "north"),
  ];
  for (const entrance of [[piece("entrance", 3, 3)], []]) {
    await openPlan({ room: { columns, rows }, pieces: [...pieces, ...entrance], plumbing: [pieces[2].corner] });
    await findBestCounter();
    const texts = await printLayouts(`A floor of ${columns} by ${rows} squares`);
    assert(texts.includes("Best counter"));
    assert.equal(texts.some(it => it.startsWith("Some routes")), entrance.length === 0);
  }
}
