#!/usr/bin/env node
// Opens patterns of nearly 12,000 points that are all thin bridges, and tapes and widens each.
// It does that at 100%, and at 50%, where the most bridges are thin.
import assert from "node:assert/strict";
import { until } from "./support/chromium.mjs";
import { closeDialog, openDialog, reloadWith, slot, withPage } from "./support/page.mjs";

const count = (size, make) => Array.from({ length: size }, (_, i) => make(i));

// These are in tenths of a millimeter.
const patterns = {
  "5,900 nicks": count(5900, i => {
    const [x, y] = [-800 + i % 100 * 11, -400 + Math.floor(i / 100) * 12];
    return [[x, y], [x + 3, y + 10]];
  }),
  "a zigzag that winds to and fro": [count(11_800, i => {
    const [row, along] = [Math.floor(i / 100), i % 100];
    return [-800 + (row % 2 ? 99 - along : along) * 11, -300 + row * 5 + i % 2];
  })],
  "a fan of 200 long cuts": count(200, i => [[-800 + i * 4, -300], [-700 + i * 5, 300]]),
};

const saved = tab => tab.run(key => localStorage.getItem(key), slot);

async function timed(tab, what, step) {
  const start = performance.now();
  await step();
  await tab.nextFrames();
  console.log(`  ${what}: ${Math.round(performance.now() - start)} ms`);
}

async function dragAcrossMiddle(tab) {
  const stage = await tab.boxOf("#stage");
  const [x, y] = [stage.x + stage.width / 2, stage.y + stage.height / 2];
  for (const [type, aside] of [["mousePressed", -60], ["mouseMoved", 60], ["mouseReleased", 60]]) {
    await tab.mouse(type, x + aside, y);
  }
}

await withPage({ width: 1280, height: 800 }, async tab => {
  await tab.click("Tape");

  const trials = Object.entries(patterns).flatMap(it => [[...it, "100%"], [...it, "50%"]]);
  for (const [name, lines, size] of trials) {
    console.log(`${name}, at ${size}`);
    await timed(tab, "open", async () => {
      await reloadWith(tab, lines);
      await tab.click("Tape");
    });
    await openDialog(tab);
    await timed(tab, "choose the size", () => tab.click(size));
    assert.equal(await tab.run(() => document.querySelectorAll("dialog polyline").length), lines.length);
    await closeDialog(tab);
    assert.notEqual(await tab.textOf("#bridge"), "OK");

    const untaped = await saved(tab);
    await timed(tab, "tape", () => dragAcrossMiddle(tab));
    await until("the tape to be saved", async () => await saved(tab) !== untaped);
    await timed(tab, "widen", () => tab.click("Widen bridges"));
    assert.equal(await tab.textOf("#bridge"), "OK");
    assert.equal(await tab.textOf("#loose"), "0");
  }
});
