#!/usr/bin/env node
// Prints the sample's slips to PDF, and reads them back. A page test can't do this, since its
// browser doesn't split the page into sheets of paper.
import assert from "node:assert/strict";
import { withTab } from "./support/chromium.mjs";
import { piecesIn } from "./support/pdf.mjs";

// In inches.
const margin = 0.4;
const a4 = { paperWidth: 8.27, paperHeight: 11.69 };
const papers = [a4, { paperWidth: 8.5, paperHeight: 11 }, { paperWidth: 11.69, paperHeight: 8.27 }];

const withoutSpaces = text => text.replace(/\s/g, "").toLowerCase();

// Puts the work under the sample's eight lessons, and returns each slip's words and printed height.
async function enterWork({ run, send }, work, paper) {
  await send("Emulation.setEmulatedMedia", { media: "screen" });
  const texts = await run(`
    document.querySelectorAll(".slip textarea").forEach((box, at) => {
      box.value = ${JSON.stringify(work)}[at];
      box.dispatchEvent(new Event("input", { bubbles: true }));
    });
    [...document.querySelectorAll(".slip")].map(slip =>
      [...slip.querySelectorAll("header, h3, p:has(b), textarea")].map(it => it.value ?? it.textContent).join(""))`);

  const width = Math.round(96 * (paper.paperWidth - 2 * margin));
  await send("Emulation.setDeviceMetricsOverride", { width, height: 900, deviceScaleFactor: 1, mobile: true });
  await send("Emulation.setEmulatedMedia", { media: "print" });
  const heights = await run(`[...document.querySelectorAll(".slip")].map(slip =>
    slip.lastElementChild.getBoundingClientRect().bottom - slip.getBoundingClientRect().top
      + parseFloat(getComputedStyle(slip).paddingBottom))`);
  return texts.map((text, at) => ({ text: withoutSpaces(text), inches: heights[at] / 96 }));
}

async function print({ send }, paper) {
  const margins = { marginTop: margin, marginBottom: margin, marginLeft: margin, marginRight: margin };
  const { data } = await send("Page.printToPDF", { ...paper, ...margins });
  return piecesIn(Buffer.from(data, "base64"));
}

// The slips are in two columns. This is the text as someone reads it, down one and then the other.
function inReadingOrder(pieces, paper) {
  return pieces
    .map(piece => ({ ...piece, column: piece.x < 72 * paper.paperWidth / 2 ? 0 : 1 }))
    .sort((a, b) => a.column - b.column || a.page - b.page || Math.round(a.y - b.y) || a.x - b.x);
}

// The page on which the notice begins, and then the page on which each slip does.
async function pagesOfPapers(tab, paper) {
  const pieces = await print(tab, paper);
  const pageOf = pieces.flatMap(piece => [...withoutSpaces(piece.text)].map(() => piece.page));
  const printed = pieces.map(piece => withoutSpaces(piece.text)).join("");
  const pagesWith = heading => [...printed.matchAll(withoutSpaces(heading))].map(found => pageOf[found.index]);
  return { notice: pagesWith("Staff room notice"), slips: pagesWith("Cover · Monday") };
}

async function expectReadable(tab, title, work, paper) {
  const slips = await enterWork(tab, work, paper);
  const afterNotice = (await print(tab, paper)).filter(piece => piece.page > 0);
  const pieces = inReadingOrder(afterNotice, paper);
  pieces.forEach((piece, at) => {
    assert(!piece.isClipped, `${title}: "${piece.text}" is cut off.`);
    const above = pieces[at - 1];
    if (above?.page !== piece.page || above.column !== piece.column) return;
    const drop = Math.round(piece.y - above.y);
    assert(drop === 0 || drop >= piece.size, `${title}: "${piece.text}" is printed over "${above.text}".`);
  });

  const printed = pieces.map(piece => withoutSpaces(piece.text)).join("");
  const pageOf = pieces.flatMap(piece => [...withoutSpaces(piece.text)].map(() => piece.page));
  assert.equal(printed.length, slips.map(slip => slip.text).join("").length, `${title}: not everything is printed once.`);
  slips.forEach((slip, at) => {
    const start = printed.indexOf(slip.text);
    assert(start >= 0, `${title}: slip ${at + 1} can't be read in order.`);
    const isSplit = pageOf[start] !== pageOf[start + slip.text.length - 1];
    const fits = slip.inches < paper.paperHeight - 2 * margin - 0.05;
    assert(!(fits && isSplit), `${title}: slip ${at + 1} fits on a page, but is split.`);
  });
}

// The lessons are Ben's, Eileen's two, Grace's, Idris's and Victor's three.
const shortLines = counts => counts.map((count, lesson) =>
  Array.from({ length: count }, (_, line) => `Page ${lesson}, question ${line}`).join("\n"));

function randomWork(seed) {
  let state = seed;
  const below = limit => Math.floor((state = state * 48271 % 0x7fffffff) / 7) % limit;
  const oneOf = choices => choices[below(choices.length)];

  // A line may be blank, may wrap, or may have a word that's wider than the slip.
  const line = () => Array.from(
    { length: oneOf([0, 2, 2, 2, 2, 2, 2, 3, 3, 40]) },
    () => `word${below(1000)}`.repeat(below(100) === 0 ? 12 : 1),
  ).join(" ");
  return Array.from({ length: 8 }, () => Array.from({ length: below(oneOf([1, 5, 15, 30, 70])) }, line).join("\n"));
}

await withTab(process.env.SITE, async tab => {
  await tab.waitFor(".lesson");
  for (const key of "fgn") {
    for (const type of ["keyDown", "keyUp"]) await tab.send("Input.dispatchKeyEvent", { type, key });
  }

  await tab.waitFor(".slip:nth-child(5)");
  assert.equal(await tab.run(`document.querySelectorAll(".slip section").length`), 8);

  // There's room for slips under the notice, but they begin a page of their own, and share it.
  assert.deepEqual(await pagesOfPapers(tab, a4), { notice: [0], slips: [1, 1, 1, 1, 1] });

  await expectReadable(tab, "No work", shortLines([0, 0, 0, 0, 0, 0, 0, 0]), a4);
  await expectReadable(tab, "Victor's three lessons", shortLines([0, 0, 0, 0, 0, 25, 25, 25]), a4);
  await expectReadable(tab, "Eileen's period 5", shortLines([0, 0, 60, 0, 0, 0, 0, 0]), a4);

  // Eileen's slip grows a line at a time, from one that fits on a page to one that doesn't.
  for (let count = 36; count <= 48; count++) {
    await expectReadable(tab, `${count} lines`, shortLines([3, count, 2, 20, 0, 1, 1, 1]), a4);
  }

  for (let seed = 1; seed <= 45; seed++) {
    await expectReadable(tab, `Seed ${seed}`, randomWork(seed), papers[seed % papers.length]);
  }

  // Without the notice, no blank page comes before them.
  await enterWork(tab, shortLines([0, 0, 0, 0, 0, 0, 0, 0]), a4);
  await tab.run(`[...document.querySelectorAll(".segmented button")].find(it => it.textContent === "Slips").click()`);
  assert.deepEqual(await pagesOfPapers(tab, a4), { notice: [], slips: [0, 0, 0, 0, 0] });
});
