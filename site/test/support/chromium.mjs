// Drives a headless Chromium through its debugging pipe, for what a page test can't see.
import { spawn } from "node:child_process";
import { existsSync, mkdtempSync, rmSync } from "node:fs";
import { tmpdir } from "node:os";
import { delimiter, join } from "node:path";

function findChromium() {
  const names = ["chromium", "chromium-browser", "google-chrome", "chrome-headless-shell"];
  const onPath = names.flatMap(name => process.env.PATH.split(delimiter).map(it => join(it, name)));
  const found = [process.env.CHROME_PATH, ...onPath].find(path => path && existsSync(path));
  if (!found) throw new Error("Chromium wasn't found");
  return found;
}

// Opens a tab for `steps`, and closes the browser afterward, however they end.
export async function withTab(steps) {
  const profile = mkdtempSync(join(tmpdir(), "paper-fish-"));
  const flags = ["--headless", "--remote-debugging-pipe", `--user-data-dir=${profile}`];

  // Whoever runs the tests decides this, as they do for Stet's own page tests.
  if (process.env.STET_NO_BROWSER_SANDBOX === "1") flags.push("--no-sandbox");

  const browser = spawn(findChromium(), [...flags, "--disable-background-networking"], {
    stdio: ["ignore", "ignore", "ignore", "pipe", "pipe"],
    timeout: 480_000,
  });
  const ended = new Promise(resolve => browser.on("close", resolve));
  const call = connect(browser, ended);
  try {
    const { targetId } = await call("Target.createTarget", { url: "about:blank" });
    const { sessionId } = await call("Target.attachToTarget", { targetId, flatten: true });
    await call("Browser.setDownloadBehavior", { behavior: "allow", downloadPath: profile });
    await steps(new Tab((method, params) => call(method, params, sessionId), profile));
  } finally {
    await call("Browser.close").catch(() => {});
    await ended;
    rmSync(profile, { recursive: true, force: true, maxRetries: 5 });
  }
}

// Each message is JSON, and ends with a zero byte.
function connect(browser, ended) {
  const waiting = [];
  let unread = "";
  browser.stdio[3].on("error", () => {});
  browser.stdio[4].setEncoding("utf8").on("data", text => {
    const messages = (unread + text).split("\0");
    unread = messages.pop();
    for (const message of messages.map(it => JSON.parse(it))) waiting[message.id]?.(message);
  });

  return async (method, params = {}, sessionId = undefined) => {
    const reply = new Promise(resolve => waiting.push(resolve));
    browser.stdio[3].write(JSON.stringify({ id: waiting.length - 1, method, params, sessionId }) + "\0");
    const stopped = ended.then(() => ({ error: { message: "Chromium stopped" } }));
    const { result, error } = await Promise.race([reply, stopped]);
    if (error) throw new Error(`${method}: ${error.message}`);
    return result;
  };
}

export async function until(what, condition) {
  for (let tries = 0; tries < 600; tries++) {
    if (await condition()) return;
    await new Promise(resolve => setTimeout(resolve, 100));
  }
  throw new Error(`gave up waiting for ${what}`);
}

class Tab {
  constructor(call, downloads) {
    this.call = call;
    this.downloads = downloads;
  }

  // Runs a function in the page.
  async run(code, ...args) {
    const expression = `(${code})(...${JSON.stringify(args)})`;
    const { result, exceptionDetails } =
      await this.call("Runtime.evaluate", { expression, awaitPromise: true, returnByValue: true });
    if (exceptionDetails) throw new Error(result.description);
    return result.value;
  }

  waitFor(selector) {
    return until(selector, () => this.run(it => !!document.querySelector(it), selector).catch(() => false));
  }

  click(label) {
    return this.run(it => [...document.querySelectorAll("button")].find(b => b.textContent === it).click(), label);
  }

  boxOf(selector) {
    return this.run(it => document.querySelector(it).getBoundingClientRect().toJSON(), selector);
  }

  textOf(selector) {
    return this.run(it => document.querySelector(it).textContent, selector);
  }

  // `type` is "mousePressed", "mouseMoved" or "mouseReleased".
  mouse(type, x, y, button = "left") {
    return this.call("Input.dispatchMouseEvent", { type, x, y, button, clickCount: 1 });
  }

  // Waits until the page has drawn a whole frame.
  nextFrames() {
    return this.run(() => new Promise(done => requestAnimationFrame(() => requestAnimationFrame(done))));
  }

  // What the window shows, as a gray from 0 to 255 for each pixel.
  async picture() {
    const { data } = await this.call("Page.captureScreenshot");
    const { width, grays } = await this.run(async png => {
      const image = await createImageBitmap(new Blob([Uint8Array.from(atob(png), it => it.charCodeAt(0))]));
      const pen = new OffscreenCanvas(image.width, image.height).getContext("2d");
      pen.drawImage(image, 0, 0);
      const colors = pen.getImageData(0, 0, image.width, image.height).data;
      let grays = "";
      for (let at = 0; at < colors.length; at += 4) {
        grays += String.fromCharCode((colors[at] + colors[at + 1] + colors[at + 2]) / 3);
      }
      return { width: image.width, grays: btoa(grays) };
    }, data);
    return { width, grays: Buffer.from(grays, "base64") };
  }
}
