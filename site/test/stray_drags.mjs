#!/usr/bin/env node
// A drag cuts nothing if the window loses the focus during it, or if it's made with the right
// button. Stet's page tests can do neither.
import assert from "node:assert/strict";
import { reloadWith, withPage } from "./support/page.mjs";

// Drags from (62, -40) to (62, 40), and calls `interrupt` before it lifts the button. Cutting shows
// 335 by 200 millimeters of the glass.
async function dragAcrossTail(tab, button, interrupt = () => {}) {
  const stage = await tab.boxOf("#stage");
  const scale = Math.min(stage.width / 335, stage.height / 200);
  const [x, middle] = [stage.x + stage.width / 2 + 62 * scale, stage.y + stage.height / 2];
  await tab.mouse("mousePressed", x, middle - 40 * scale, button);
  await tab.mouse("mouseMoved", x, middle + 40 * scale, button);
  await interrupt();
  await tab.nextFrames();
  await tab.mouse("mouseReleased", x, middle + 40 * scale, button);
  await tab.nextFrames();
}

async function cutsAndUndo(tab) {
  const canUndo = await tab.run(() => !document.querySelector("[aria-label=Undo]").disabled);
  return { cuts: await tab.textOf("#cuts"), canUndo };
}

await withPage({ width: 1280, height: 800 }, async tab => {
  await reloadWith(tab, []);
  await tab.click("Ruler");

  await dragAcrossTail(tab, "left", () => tab.run(() => window.dispatchEvent(new Event("blur"))));
  assert.deepEqual(await cutsAndUndo(tab), { cuts: "0", canUndo: false });

  await dragAcrossTail(tab, "right");
  assert.deepEqual(await cutsAndUndo(tab), { cuts: "0", canUndo: false });

  await dragAcrossTail(tab, "left");
  assert.deepEqual(await cutsAndUndo(tab), { cuts: "1", canUndo: true });
});
