#!/usr/bin/env node
// The preview and the sheet are black lines on plain paper, whatever theme the player has.
// printed.mjs checks where the lines are in the ordinary light theme, so this compares with that.
import assert from "node:assert/strict";
import { inflateSync } from "node:zlib";
import { closeDialog, emulate, openDialogAt, settle, withPage } from "./support/page.mjs";

const light = { "forced-colors": "none", "prefers-color-scheme": "light" };
const themes = ["none", "active"].flatMap(forced => ["light", "dark"].flatMap(scheme =>
  ["no-preference", "more"].map(contrast =>
    ({ "forced-colors": forced, "prefers-color-scheme": scheme, "prefers-contrast": contrast }))));

// The grays inside the preview's frame. A theme may move the frame by a border's width.
async function preview(tab) {
  await settle(tab);
  const [frame, { width, grays }] = [await tab.boxOf(".printout .frame"), await tab.picture()];
  const [left, top] = [Math.round(frame.x + frame.width / 2) - 350, Math.round(frame.y) + 2];
  return Buffer.concat(Array.from({ length: Math.floor(frame.height) - 4 }, (_, row) => {
    const start = (top + row) * width + left;
    return grays.subarray(start, start + 700);
  }));
}

// Prints with background graphics on, and lists the color of each line, fill and text.
async function paintOnSheet(tab) {
  const { data } = await tab.call("Page.printToPDF", { landscape: true, printBackground: true });
  const streams = [...atob(data).matchAll(/\/FlateDecode[^>]*>> stream\n([^]*?)\nendstream/g)];
  const page = streams.map(it => inflateSync(Buffer.from(it[1], "latin1")).toString()).find(it => /^S$/m.test(it));
  const paint = { lines: [], fills: [], texts: [] };
  const saved = [];
  let color = [0, 0, 0];
  for (const line of page.split("\n")) {
    if (line === "q") saved.push(color);
    if (line === "Q") color = saved.pop();
    if (line.endsWith(" rg")) color = line.split(" ").slice(-4, -1).map(Number);
    if (line === "S") paint.lines.push(color);
    if (/^[fB]\*?$/.test(line)) paint.fills.push(color);
    if (line === "BT") paint.texts.push(color);
  }
  return paint;
}

async function checkSheet(name, tab) {
  const { lines, fills, texts } = await paintOnSheet(tab);
  assert.deepEqual(fills.filter(it => Math.min(...it) < 1), [], `${name} is filled`);
  assert.deepEqual(lines, Array(62).fill([0, 0, 0]), `${name} hasn't the outline and 61 cuts in black`);
  assert(texts.length > 0 && texts.every(it => Math.max(...it) < 0.35), `${name} has no dark caption`);
}

await withPage({ width: 1100, height: 800 }, async tab => {
  // The fish lies still under the knife, which leaves the browser free to take pictures.
  await tab.click("Knife");
  for (const size of ["100%", "75%", "50%"]) {
    await emulate(tab, { theme: light });
    await openDialogAt(tab, size);
    const wanted = await preview(tab);
    assert(wanted.filter(gray => gray < 200).length > 3000, "the light preview is blank");
    for (const theme of themes) {
      const name = `${size} with ${JSON.stringify(theme)}`;
      await emulate(tab, { theme });
      const found = await preview(tab);
      assert(wanted.every((gray, at) => Math.abs(found[at] - gray) < 16), `the preview at ${name} differs`);
      await checkSheet(`the sheet from the dialog at ${name}`, tab);
    }

    await closeDialog(tab);
    for (const theme of themes) {
      await emulate(tab, { theme });
      await checkSheet(`the sheet from the browser's own Print at ${size} with ${JSON.stringify(theme)}`, tab);
    }
  }
});
