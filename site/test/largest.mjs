#!/usr/bin/env node
// Opens patterns of nearly 12,000 points that are all thin bridges, and tapes and widens each.
// It does that at 100%, and at 50%, where the most bridges are thin.
import assert from "node:assert/strict";
import { until, withTab } from "./support/chromium.mjs";
import { serveSite } from "./support/site.mjs";

const count = (size, make) => Array.from({ length: size }, (_, i) => make(i));

// These are in tenths of a millimeter.
const patterns = {
  "5,900 nicks": count(5900, i => {
    const [x, y] = [-800 + i % 100 * 11, -400 + Math.floor(i / 100) * 12];
    return [[x, y], [x + 3, y + 10]];
  }),
  "a zigzag that winds to and fro": [count(11_800, i => {
    const [row, along] = [Math.floor(i / 100), i % 100];
    return [-800 + (row % 2 ? 99 - along : along) * 11, -300 + row * 5 + i % 2];
  })],
  "a fan of 200 long cuts": count(200, i => [[-800 + i * 4, -300], [-700 + i * 5, 300]]),
};

const textOf = (tab, selector) => tab.run(it => document.querySelector(it).textContent, selector);
const saved = tab => tab.run(() => localStorage.getItem("paper-fish"));
const frames = tab => tab.run(() => new Promise(done => requestAnimationFrame(() => requestAnimationFrame(done))));

async function timed(tab, what, step) {
  const start = performance.now();
  await step();
  await frames(tab);
  console.log(`  ${what}: ${Math.round(performance.now() - start)} ms`);
}

async function dragAcrossMiddle(tab) {
  const stage = await tab.boxOf("#stage");
  const [x, y] = [stage.x + stage.width / 2, stage.y + stage.height / 2];
  for (const [type, aside] of [["mousePressed", -60], ["mouseMoved", 60], ["mouseReleased", 60]]) {
    await tab.call("Input.dispatchMouseEvent", { type, x: x + aside, y, button: "left", clickCount: 1 });
  }
}

await withTab(async tab => {
  await tab.call("Emulation.setDeviceMetricsOverride", { width: 1280, height: 800, deviceScaleFactor: 1, mobile: false });
  await tab.call("Emulation.setEmulatedMedia", { features: [{ name: "prefers-reduced-motion", value: "reduce" }] });
  await tab.call("Page.navigate", { url: `http://127.0.0.1:${await serveSite()}/` });
  await tab.waitFor("#stage");
  await tab.click("Tape");

  const trials = Object.entries(patterns).flatMap(it => [[...it, "100%"], [...it, "50%"]]);
  for (const [name, lines, size] of trials) {
    console.log(`${name}, at ${size}`);
    const text = JSON.stringify({ cuts: lines.map(line => ({ points: line.map(([x, y]) => ({ x, y })) })) });
    await tab.run(it => localStorage.setItem("paper-fish", it), text);
    await timed(tab, "open", async () => {
      await tab.call("Page.reload");
      await tab.waitFor(`#stage[aria-label*='with ${lines.length.toLocaleString("en")} cut']`);
      await tab.click("Tape");
    });
    await tab.click("Print pattern");
    await tab.waitFor("dialog[open]");
    await timed(tab, "choose the size", () => tab.click(size));
    assert.equal(await tab.run(() => document.querySelectorAll("dialog polyline").length), lines.length);
    await tab.click("Close");
    await tab.waitFor("#on-paper");
    assert.notEqual(await textOf(tab, "#bridge"), "OK");

    await timed(tab, "tape", () => dragAcrossMiddle(tab));
    await until("the tape to be saved", async () => await saved(tab) !== text);
    await timed(tab, "widen", () => tab.click("Widen bridges"));
    assert.equal(await textOf(tab, "#bridge"), "OK");
    assert.equal(await textOf(tab, "#loose"), "0");
  }
});
