// Opens the built page and its Print pattern dialog, as each script does.
import { until, withTab } from "./chromium.mjs";
import { serveSite } from "./site.mjs";

export const slot = "paper-fish";

// Opens the page as on a first visit, in a window of this size, and gives its tab to `steps`.
export function withPage({ width, height, density = 1 }, steps) {
  return withTab(async tab => {
    await tab.call("Emulation.setDeviceMetricsOverride", { width, height, deviceScaleFactor: density, mobile: false });
    await emulate(tab);
    await tab.call("Page.navigate", { url: `http://127.0.0.1:${await serveSite()}/` });
    await waitForCuts(tab, 61);
    await steps(tab);
  });
}

// Motion is always reduced, so that the dialog doesn't fade in and a picture can be taken at once.
// With no `media`, the browser uses its screen styles or its print styles as it usually would.
export function emulate(tab, { media = "", theme = {} } = {}) {
  const features = Object.entries({ ...theme, "prefers-reduced-motion": "reduce" });
  return tab.call("Emulation.setEmulatedMedia", { media, features: features.map(([name, value]) => ({ name, value })) });
}

export function waitForCuts(tab, count) {
  return tab.waitFor(`#stage[aria-label*='with ${count.toLocaleString("en")} cut']`);
}

// Reloads the page as if these cuts had been made on an earlier visit. Each is a list of [x, y], in
// tenths of a millimeter.
export async function reloadWith(tab, cuts) {
  const text = JSON.stringify({ cuts: cuts.map(cut => ({ points: cut.map(([x, y]) => ({ x, y })) })) });
  await tab.run((key, it) => localStorage.setItem(key, it), slot, text);
  await tab.call("Page.reload");
  await waitForCuts(tab, cuts.length);
}

export async function openDialog(tab) {
  await tab.click("Print pattern");
  await tab.waitFor("dialog[open]");
}

export async function openDialogAt(tab, size) {
  await openDialog(tab);
  await tab.click(size);
  await settle(tab);
}

export async function closeDialog(tab) {
  await tab.click("Close");
  await tab.waitFor("#on-paper");
}

export function settle(tab) {
  return until("the page to settle", () => tab.run(() => document.getAnimations().length === 0));
}
