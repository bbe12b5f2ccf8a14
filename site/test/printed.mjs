#!/usr/bin/env node
// Looks at the ink: in the preview, on the printed sheet and in the downloaded file. Each has to
// show the whole outline, each cut as far as it's on the paper, and nothing else, at every size.
import assert from "node:assert/strict";
import { existsSync, readFileSync } from "node:fs";
import { join } from "node:path";
import { pathToFileURL } from "node:url";
import { until } from "./support/chromium.mjs";
import { closeDialog, emulate, openDialogAt, reloadWith, slot, waitForCuts, withPage } from "./support/page.mjs";

// All of these are in millimeters. The last two cuts run on past the edge, and the one before them
// leaves a thin bridge, whose mark mustn't show.
const bent = [[-60, -30], [-20, 5], [-60, 35]];
const loop = [[0, -20], [25, -20], [25, 10], [0, -20]];
const tooNear = [[-18.5, 5], [-5, 5]];
const cuts = [bent, loop, tooNear, [[62, -80], [62, 80]], [[100, 0], [400, 0]]];
const cutsOnPaper = [bent, loop, tooNear, [[62, -24], [62, 24]], [[100, 0], [129, 0]]];
const tips = [[-128, -6], [4, -81], [127, -67], [127, 67], [49, 62], [-18, 82]];

// CSS has 96 pixels to the inch. The pictures are taken with two for each of those.
const fullSize = 96 / 25.4;
const density = 2;
const screen = { width: 1100, height: 800 };

const sizes = [
  { label: "100%", share: 1, file: "paper-fish.svg" },
  { label: "75%", share: 0.75, file: "paper-fish-75.svg" },
  { label: "50%", share: 0.5, file: "paper-fish-50.svg" },
];

function* placesAlong(line) {
  for (let i = 1; i < line.length; i++) {
    const [[x, y], [toX, toY]] = [line[i - 1], line[i]];
    const steps = Math.ceil(Math.hypot(toX - x, toY - y) / 0.1);
    for (let k = 0; k <= steps; k++) yield [x + (toX - x) * k / steps, y + (toY - y) * k / steps];
  }
}

// `sheet` is the drawing's box, and `zoom` the CSS pixels to a millimeter of paper. Ink that's on no
// line is looked for wherever `shouldBeBlank` says.
function checkInk(name, { width, grays }, lines, sheet, zoom, share, shouldBeBlank) {
  const [scale, reach] = [zoom * share, Math.ceil(0.5 * zoom * density)];
  const isByLine = new Uint8Array(grays.length);
  const ends = new Set(lines.flatMap(line => [`${line[0]}`, `${line.at(-1)}`]));
  for (const [x, y] of lines.flatMap(line => [...placesAlong(line)])) {
    const column = Math.floor((sheet.x + sheet.width / 2 + x * scale) * density);
    const at = Math.floor((sheet.y + sheet.height / 2 + y * scale) * density) * width + column;

    // A slanting line may end in just the corner of a pixel, so its ink is in the next one that way.
    const corners = ends.has(`${[x, y]}`) ? [-width - 1, -width + 1, width - 1, width + 1] : [];
    const darkest = Math.min(...[0, -1, 1, -width, width, ...corners].map(aside => grays[at + aside]));
    assert(darkest < 128, `${name} has no line at (${x.toFixed(1)}, ${y.toFixed(1)})`);
    for (let down = -reach; down <= reach; down++) {
      isByLine.fill(1, at + down * width - reach, at + down * width + reach + 1);
    }
  }

  for (let at = 0; at < grays.length; at++) {
    if (grays[at] > 240 || isByLine[at]) continue;
    const [x, y] = [at % width / density, Math.floor(at / width) / density];
    assert(!shouldBeBlank(x, y), `${name} has stray ink at pixel (${x}, ${y})`);
  }
}

// Measures the drawing, and the ink across a level stretch of a cut and of the outline.
function checkMeasures(name, { width, grays }, sheet, share) {
  assertNear(sheet.width / fullSize, 264 * share, 0.01, `${name}'s width`);
  assertNear(sheet.height / fullSize, 176 * share, 0.01, `${name}'s height`);
  for (const [x, y, thickness] of [[-10, 5, 0.3], [-26, 57.8, 0.6]]) {
    const column = Math.floor((sheet.x + sheet.width / 2 + x * share * fullSize) * density);
    const row = Math.floor((sheet.y + sheet.height / 2 + y * share * fullSize) * density);
    let ink = 0;
    for (let down = -7; down <= 7; down++) ink += 1 - grays[(row + down) * width + column] / 255;
    assertNear(ink / density / fullSize, thickness, 0.04, `${name}'s line at (${x}, ${y})`);
  }
}

function assertNear(found, wanted, slack, what) {
  assert(Math.abs(found - wanted) <= slack, `${what} is ${found}, and not ${wanted}`);
}

function isIn(box, x, y, inset = 0) {
  return box.left + inset <= x && x < box.right - inset && box.top + inset <= y && y < box.bottom - inset;
}

async function checkPreview(tab, lines, { label, share }) {
  const frame = await tab.boxOf(".printout .frame");

  // At 100% the drawing is shrunk to fit inside a border of one pixel.
  const zoom = Math.min((frame.width - 2) / 264, (frame.height - 2) / 176);
  checkInk(`the preview at ${label}`, await tab.picture(), lines, frame, zoom, share, (x, y) => isIn(frame, x, y, 3));
}

async function checkPrint(name, tab, lines, share) {
  await emulate(tab, { media: "print" });
  const [box, caption] = [await tab.boxOf(".printout svg"), await tab.boxOf(".printout figcaption")];

  // Chromium starts a drawing on a whole pixel.
  const sheet = { ...box, x: Math.round(box.x) };
  const picture = await tab.picture();
  checkInk(name, picture, lines, sheet, fullSize, share, (x, y) => !isIn(caption, x, y));
  checkMeasures(name, picture, sheet, share);
  assertNear(box.x + box.width / 2, screen.width / 2, 0.5, `${name}'s middle`);
  assert.equal(await tab.run(() => getComputedStyle(document.querySelector("figcaption")).fontSize), "14.4px");
  await checkPages(name, tab);
  await emulate(tab, { media: "screen" });
}

async function checkPages(name, tab) {
  for (const [paper, paperWidth, paperHeight] of [["A4", 8.27, 11.69], ["Letter", 8.5, 11]]) {
    const { data } = await tab.call("Page.printToPDF", { paperWidth, paperHeight, landscape: true });
    const pages = atob(data).match(/\/Type\s*\/Page\b/g).length;
    assert.equal(pages, 1, `${name} takes ${pages} sheets of ${paper}`);
  }
}

// The Stet tests check that these points are the fish's. This checks that they show.
function outlineIn(file) {
  const points = readFileSync(file, "utf8").match(/<polygon[^>]* points="([^"]*)"/)[1];
  return points.split(" ").map(pair => pair.split(",").map(it => it / 10));
}

await withPage({ ...screen, density }, async tab => {
  await emulate(tab, { media: "screen" });
  await reloadWith(tab, cuts.map(line => line.map(([x, y]) => [x * 10, y * 10])));

  // The fish lies still under the knife, which leaves the browser free to take pictures.
  await tab.click("Knife");
  let lines;
  for (const size of sizes) {
    await openDialogAt(tab, size.label);
    await tab.waitFor("dialog .caution");
    await tab.click("Download SVG");
    const file = join(tab.downloads, size.file);
    await until("the download", () => existsSync(file));
    lines ??= [outlineIn(file), ...cutsOnPaper, ...tips.map(([x, y]) => [[x, y], [x, y + 0.01]])];

    await checkPreview(tab, lines, size);
    await checkPrint(`the sheet from the dialog at ${size.label}`, tab, lines, size.share);
    await closeDialog(tab);
    await checkPrint(`the sheet from the browser's own Print at ${size.label}`, tab, lines, size.share);
  }

  await tab.run(key => localStorage.removeItem(key), slot);
  await tab.call("Page.reload");
  await waitForCuts(tab, 61);
  await tab.click("Knife");
  await tab.click("New fish");
  await tab.waitFor("[role=menuitem]");
  await tab.click("Whirlpool");
  await waitForCuts(tab, 4);
  await emulate(tab);
  for (const { label } of sizes) {
    await openDialogAt(tab, label);
    await checkPages(`Whirlpool at ${label}`, tab);
    await closeDialog(tab);
  }

  for (const { file, share } of sizes) {
    await tab.call("Page.navigate", { url: pathToFileURL(join(tab.downloads, file)).href });
    await until(file, () => tab.run(it => location.href.endsWith(it) && document.readyState === "complete", file).catch(() => false));
    const [picture, sheet] = [await tab.picture(), await tab.boxOf("svg")];
    checkInk(file, picture, lines, sheet, fullSize, share, () => true);
    checkMeasures(file, picture, sheet, share);
  }
});
