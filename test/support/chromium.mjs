// Drives the built site in Chromium, for what a page test can't arrange: a tab that's really busy,
// and forced colors.
import { spawn } from "node:child_process";
import { once } from "node:events";
import { mkdtemp, readFile, rm } from "node:fs/promises";
import { createServer } from "node:http";
import { tmpdir } from "node:os";
import { extname, join } from "node:path";
import { after, test } from "node:test";
import { setTimeout as sleep } from "node:timers/promises";

export { sleep };
export const seagull = "/?hotel=seagull&night=1";
export const insomnia = "/?hotel=insomnia&night=1";
export const spot = title => `[data-spot='${title}']`;
export const labeled = label => `[aria-label='${label}']`;

const types = { ".html": "text/html", ".js": "text/javascript", ".svg": "image/svg+xml" };
const server = createServer(async (request, response) => {
  const { pathname } = new URL(request.url, "http://site");
  const file = join(process.env.SITE, pathname === "/" ? "index.html" : pathname);
  const body = await readFile(file).catch(() => null);
  response.writeHead(body ? 200 : 404, { "content-type": types[extname(file)] ?? "text/plain" });
  response.end(body);
});
await once(server.listen(0, "127.0.0.1"), "listening");
const origin = `http://127.0.0.1:${server.address().port}`;

const profile = await mkdtemp(join(tmpdir(), "roll-call-"));
const flags = ["--headless", "--remote-debugging-pipe", `--user-data-dir=${profile}`];

// Chromium won't start as root with its sandbox.
if (process.getuid() === 0) flags.push("--no-sandbox");
const chromium = spawn(process.env.CHROME_PATH ?? "chromium", flags, {
  stdio: ["ignore", "ignore", "ignore", "pipe", "pipe"],
});

after(async () => {
  await Promise.all([send("Browser.close"), once(chromium, "exit")]);
  server.close();
  await rm(profile, { recursive: true, force: true, maxRetries: 10 });
});

const awaited = new Map();
let calls = 0;
let unread = "";
chromium.stdio[4].setEncoding("utf8").on("data", chunk => {
  const messages = (unread + chunk).split("\0");
  unread = messages.pop();
  for (const { id, result, error } of messages.map(text => JSON.parse(text))) {
    if (error) awaited.get(id)?.reject(new Error(error.message));
    else awaited.get(id)?.resolve(result);
  }
});

function send(method, params = {}, sessionId) {
  const id = ++calls;
  chromium.stdio[3].write(JSON.stringify({ id, method, params, sessionId }) + "\0");
  return new Promise((resolve, reject) => awaited.set(id, { resolve, reject }));
}

// Runs a test in a new browser. It's given a function that opens a tab there.
export function browserTest(title, steps) {
  test(title, { timeout: 180_000 }, async () => {
    const { browserContextId } = await send("Target.createBrowserContext");
    await steps(async () => {
      const blank = { url: "about:blank", browserContextId, newWindow: true };
      const { targetId } = await send("Target.createTarget", blank);
      const { sessionId } = await send("Target.attachToTarget", { targetId, flatten: true });
      const tab = new Tab(sessionId);
      await tab.resize(1280, 800);
      return tab;
    }).finally(() => send("Target.disposeBrowserContext", { browserContextId }));
  });
}

class Tab {
  constructor(session) {
    this.send = (method, params) => send(method, params, session);
  }

  resize(width, height) {
    const metrics = { width, height, deviceScaleFactor: 1, mobile: width < 500 };
    return this.send("Emulation.setDeviceMetricsOverride", metrics);
  }

  slowDown(rate) {
    return this.send("Emulation.setCPUThrottlingRate", { rate });
  }

  // Calls a function in the page, once the page is free to.
  async run(code, ...values) {
    const expression = `(${code})(...${JSON.stringify(values)})`;
    const options = { expression, awaitPromise: true, returnByValue: true };
    const { result, exceptionDetails } = await this.send("Runtime.evaluate", options);
    if (exceptionDetails) throw new Error(exceptionDetails.exception.description);
    return result.value;
  }

  // Waits until the page has a match, and has drawn a few frames more.
  settle(selector = ".desk") {
    return this.run(async selector => {
      while (!document.querySelector(selector)) await new Promise(requestAnimationFrame);
      for (let frame = 0; frame < 3; frame++) await new Promise(requestAnimationFrame);
    }, selector);
  }

  startLoading(address) {
    return this.send("Page.navigate", { url: origin + address });
  }

  async visit(address) {
    await this.startLoading(address);
    await this.settle();
  }

  // The middle of the first match.
  pointOf(selector) {
    return this.run(selector => {
      const box = document.querySelector(selector).getBoundingClientRect();
      return { x: box.x + box.width / 2, y: box.y + box.height / 2 };
    }, selector);
  }

  mouse(type, point) {
    return this.send("Input.dispatchMouseEvent", { type, ...point, button: "left", clickCount: 1 });
  }

  // Like a person, this doesn't wait for the page between going down and coming up.
  clickAt(point) {
    return Promise.all([this.mouse("mousePressed", point), this.mouse("mouseReleased", point)]);
  }

  touch(type, ...touchPoints) {
    return this.send("Input.dispatchTouchEvent", { type, touchPoints });
  }

  tapAt(point) {
    return Promise.all([this.touch("touchStart", point), this.touch("touchEnd")]);
  }

  async click(selector) {
    await this.clickAt(await this.pointOf(selector));
    await this.settle();
  }

  async press(key) {
    const more = { Tab: { windowsVirtualKeyCode: 9 }, Enter: { text: "\r" } }[key];
    const stroke = type => this.send("Input.dispatchKeyEvent", { type, key, ...more });
    await Promise.all([stroke("keyDown"), stroke("keyUp")]);
  }

  // Types each of these letters on a spot.
  async typeOn(title, letters) {
    await this.run(selector => document.querySelector(selector).focus(), spot(title));
    for (const letter of letters) await this.press(letter);
  }

  // A spot's spoken name, after its title.
  reads(title) {
    return this.run(selector => document.querySelector(selector).ariaLabel.split(": ")[1], spot(title));
  }

  // For each selector, the brightness of each pixel of its first match, from 0 to 255.
  async pictures(selectors) {
    const { data } = await this.send("Page.captureScreenshot");
    const crop = async (selectors, data) => {
      const png = new Blob([Uint8Array.from(atob(data), char => char.charCodeAt(0))]);
      const pen = new OffscreenCanvas(innerWidth, innerHeight).getContext("2d");
      pen.drawImage(await createImageBitmap(png), 0, 0);
      return selectors.map(selector => {
        const { x, y, width, height } = document.querySelector(selector).getBoundingClientRect();
        const image = pen.getImageData(...[x, y, width, height].map(Math.round));
        return Array.from({ length: image.width * image.height }, (_, at) => {
          const [red, green, blue] = image.data.subarray(4 * at);
          return 0.3 * red + 0.59 * green + 0.11 * blue;
        });
      });
    };
    return this.run(crop, selectors, data);
  }

  count(selector) {
    return this.run(selector => document.querySelectorAll(selector).length, selector);
  }
}
