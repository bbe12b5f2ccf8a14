#!/usr/bin/env node
// Looks at the ink: in the preview, on the printed sheet and in the downloaded file. Each has to
// show the whole outline, each cut as far as it's on the paper, and nothing else.
import assert from "node:assert/strict";
import { existsSync, readFileSync } from "node:fs";
import { join } from "node:path";
import { pathToFileURL } from "node:url";
import { until, withTab } from "./support/chromium.mjs";
import { serveSite } from "./support/site.mjs";

// All of these are in millimeters. The last two cuts run on past the edge, and the one before them
// leaves a thin bridge, whose mark mustn't show.
const bent = [[-60, -30], [-20, 5], [-60, 35]];
const loop = [[0, -20], [25, -20], [25, 10], [0, -20]];
const tooNear = [[-18.5, 5], [-5, 5]];
const cuts = [bent, loop, tooNear, [[62, -80], [62, 80]], [[100, 0], [400, 0]]];
const cutsOnPaper = [bent, loop, tooNear, [[62, -24], [62, 24]], [[100, 0], [129, 0]]];
const tips = [[-128, -6], [4, -81], [127, -67], [127, 67], [49, 62], [-18, 82]];

// CSS has 96 pixels to the inch. The pictures are taken with two for each of those.
const fullSize = 96 / 25.4;
const density = 2;

function* placesAlong(line) {
  for (let i = 1; i < line.length; i++) {
    const [[x, y], [toX, toY]] = [line[i - 1], line[i]];
    const steps = Math.ceil(Math.hypot(toX - x, toY - y) / 0.1);
    for (let k = 0; k <= steps; k++) yield [x + (toX - x) * k / steps, y + (toY - y) * k / steps];
  }
}

// `sheet` is the drawing's box, and `scale` its CSS pixels to a millimeter. Ink that's on no line
// is looked for wherever `shouldBeBlank` says.
function checkInk(name, { width, grays }, lines, sheet, scale, shouldBeBlank) {
  const reach = Math.ceil(0.5 * scale * density);
  const isByLine = new Uint8Array(grays.length);
  for (const [x, y] of lines.flatMap(line => [...placesAlong(line)])) {
    const column = Math.floor((sheet.x + sheet.width / 2 + x * scale) * density);
    const at = Math.floor((sheet.y + sheet.height / 2 + y * scale) * density) * width + column;
    const darkest = Math.min(...[0, -1, 1, -width, width].map(aside => grays[at + aside]));
    assert(darkest < 128, `${name} has no line at (${x.toFixed(1)}, ${y.toFixed(1)})`);
    for (let down = -reach; down <= reach; down++) {
      isByLine.fill(1, at + down * width - reach, at + down * width + reach + 1);
    }
  }

  for (let at = 0; at < grays.length; at++) {
    if (grays[at] > 240 || isByLine[at]) continue;
    const [x, y] = [at % width / density, Math.floor(at / width) / density];
    assert(!shouldBeBlank(x, y), `${name} has stray ink at pixel (${x}, ${y})`);
  }
}

function isIn(box, x, y, inset = 0) {
  return box.left + inset <= x && x < box.right - inset && box.top + inset <= y && y < box.bottom - inset;
}

async function checkPreview(tab, lines) {
  const sheet = await tab.boxOf(".printout svg");

  // The drawing is shrunk to fit inside a border of one pixel.
  const scale = Math.min((sheet.width - 2) / 264, (sheet.height - 2) / 176);
  checkInk("the preview", await tab.picture(), lines, sheet, scale, (x, y) => isIn(sheet, x, y, 3));
}

async function checkPrint(name, tab, lines) {
  await tab.call("Emulation.setEmulatedMedia", { media: "print", features: stillness });
  const [sheet, caption] = [await tab.boxOf(".printout svg"), await tab.boxOf(".printout figcaption")];
  checkInk(name, await tab.picture(), lines, sheet, fullSize, (x, y) => !isIn(caption, x, y));

  for (const [paper, paperWidth, paperHeight] of [["A4", 8.27, 11.69], ["Letter", 8.5, 11]]) {
    const { data } = await tab.call("Page.printToPDF", { paperWidth, paperHeight, landscape: true });
    const pages = atob(data).match(/\/Type\s*\/Page\b/g).length;
    assert.equal(pages, 1, `${name} takes ${pages} sheets of ${paper}`);
  }

  await tab.call("Emulation.setEmulatedMedia", { media: "screen", features: stillness });
}

// The Stet tests check that these points are the fish's. This checks that they show.
function outlineIn(file) {
  const points = readFileSync(file, "utf8").match(/<polygon[^>]* points="([^"]*)"/)[1];
  return points.split(" ").map(pair => pair.split(",").map(it => it / 10));
}

// With this the dialog doesn't fade in, so a picture can be taken at once.
const stillness = [{ name: "prefers-reduced-motion", value: "reduce" }];

await withTab(async tab => {
  await tab.call("Emulation.setDeviceMetricsOverride", { width: 1100, height: 800, deviceScaleFactor: density, mobile: false });
  await tab.call("Emulation.setEmulatedMedia", { media: "screen", features: stillness });
  await tab.call("Page.navigate", { url: `http://127.0.0.1:${await serveSite()}/` });
  await tab.waitFor("#stage");
  const saved = { cuts: cuts.map(line => ({ points: line.map(([x, y]) => ({ x: x * 10, y: y * 10 })) })) };
  await tab.run(text => localStorage.setItem("paper-fish", text), JSON.stringify(saved));
  await tab.call("Page.reload");
  await tab.waitFor("#stage[aria-label$='with 5 cuts']");

  // The fish lies still under the knife, which leaves the browser free to take pictures.
  await tab.click("Knife");
  await tab.click("Print pattern");
  await tab.waitFor("dialog[open]");
  await tab.waitFor("dialog .caution");
  await tab.click("Download SVG");
  const file = join(tab.downloads, "paper-fish.svg");
  await until("the download", () => existsSync(file));
  const lines = [outlineIn(file), ...cutsOnPaper, ...tips.map(([x, y]) => [[x, y], [x, y + 0.01]])];

  await until("the dialog to settle", () => tab.run(() => document.getAnimations().length === 0));
  await checkPreview(tab, lines);
  await checkPrint("the sheet from the dialog", tab, lines);
  await tab.click("Close");
  await tab.waitFor("#on-paper");
  await checkPrint("the sheet from the browser's own Print", tab, lines);

  await tab.call("Page.navigate", { url: pathToFileURL(file).href });
  await tab.waitFor("svg:root");
  checkInk("the file", await tab.picture(), lines, await tab.boxOf("svg"), fullSize, () => true);
});
