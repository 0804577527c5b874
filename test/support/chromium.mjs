// Plays the built site in Chromium, through its DevTools. It's for what a page test can't reach: a
// scroll bar, the page's zoom and the graphics process. Places are in the grid's units.
import { spawn } from "node:child_process";
import { once } from "node:events";
import { mkdtemp, readFile, rm } from "node:fs/promises";
import { createServer } from "node:http";
import { tmpdir } from "node:os";
import { extname, join } from "node:path";

const types = { ".html": "text/html", ".css": "text/css", ".js": "text/javascript" };
const flags = ["--headless", "--no-sandbox", "--remote-debugging-pipe", "--no-first-run"];

async function serve() {
  const server = createServer(async (request, response) => {
    const path = new URL(request.url, "http://site").pathname.replace(/\/$/, "/index.html");
    const body = await readFile(join(process.env.SITE, path)).catch(() => null);
    response.writeHead(body ? 200 : 404, { "content-type": types[extname(path)] ?? "" }).end(body);
  });

  await once(server.listen(0, "127.0.0.1"), "listening");
  return server;
}

// Returns a function that sends a command, and gives its answer.
function connect(browser) {
  const waiting = new Map();
  let count = 0, unread = "";
  browser.stdio[4].setEncoding("utf8").on("data", (text) => {
    const messages = (unread + text).split("\0");
    unread = messages.pop();
    for (const message of messages.map((it) => JSON.parse(it))) waiting.get(message.id)?.(message);
  });

  return (method, params = {}, sessionId) => new Promise((resolve, reject) => {
    waiting.set(++count, (it) => it.error ? reject(Error(it.error.message)) : resolve(it.result));
    browser.stdio[3].write(JSON.stringify({ id: count, method, params, sessionId }) + "\0");
  });
}

// Opens a plate in a new browser, with nothing saved, and hands its tab to `steps`.
export async function play({ plate, width = 1280, height = 800, isPhone = false }, steps) {
  const server = await serve();
  const profile = await mkdtemp(join(tmpdir(), "peepholes-"));
  const browser = spawn(
    process.env.CHROME ?? process.env.CHROME_PATH ?? "chromium",
    [...flags, `--user-data-dir=${profile}`],
    { stdio: ["ignore", "ignore", "ignore", "pipe", "pipe"], timeout: 240_000 },
  );

  const exited = once(browser, "exit");
  try {
    const send = connect(browser);
    const { targetId } = await send("Target.createTarget", { url: "about:blank" });
    const { sessionId } = await send("Target.attachToTarget", { targetId, flatten: true });
    const tab = new Tab((method, params) => send(method, params, sessionId));
    const screen = { width, height, mobile: isPhone, deviceScaleFactor: 1 };
    await tab.send("Emulation.setDeviceMetricsOverride", screen);
    await tab.send("Emulation.setTouchEmulationEnabled", { enabled: isPhone });
    const url = `http://127.0.0.1:${server.address().port}/?plate=${plate}`;
    await tab.send("Page.navigate", { url });
    await tab.until(`document.querySelector("canvas")`);
    await Promise.race([steps(tab), exited.then(() => Promise.reject(Error("Chromium has gone")))]);
  } finally {
    browser.kill();
    await exited;
    server.close();
    await rm(profile, { recursive: true, force: true, maxRetries: 10 });
  }
}

class Tab {
  constructor(send) { this.send = send; }

  async read(expression) {
    const request = { expression, returnByValue: true, awaitPromise: true };
    const answer = await this.send("Runtime.evaluate", request);
    if (answer.exceptionDetails) throw Error(`${expression}: ${answer.result.description}`);
    return answer.result.value;
  }

  async until(condition) {
    const deadline = Date.now() + 60_000;
    while (!await this.read(`Boolean(${condition})`)) {
      if (Date.now() > deadline) throw Error(`This never came true: ${condition}`);
      await new Promise((resolve) => setTimeout(resolve, 50));
    }
  }

  // The plate as it shows on the screen, as a PNG file in base 64.
  async picture() {
    const { x, y, width, height } = await this.box("canvas");
    const clip = { x, y, width, height, scale: 1 };
    return (await this.send("Page.captureScreenshot", { clip })).data;
  }

  nextFrame() {
    return this.read("new Promise((it) => requestAnimationFrame(() => setTimeout(it)))");
  }

  box(selector) {
    return this.read(`document.querySelector('${selector}').getBoundingClientRect().toJSON()`);
  }

  // The grid is 8 steps wide, and has a margin of 0.8 on each side.
  async spot(x, y) {
    const { left, top, width } = await this.box("canvas");
    return { x: left + (x + 0.8) / 9.6 * width, y: top + (y + 0.8) / 9.6 * width };
  }

  async clickAt(spot) {
    for (const type of ["mousePressed", "mouseReleased"]) {
      await this.send("Input.dispatchMouseEvent", { type, ...spot, button: "left", clickCount: 1 });
    }

    await this.nextFrame();
  }

  async click(selector) {
    const { x, y, width, height } = await this.box(selector);
    await this.clickAt({ x: x + width / 2, y: y + height / 2 });
  }

  // `touchPoints` are the fingers that the event is about, each with its id and its spot.
  async touch(type, touchPoints) {
    await this.send("Input.dispatchTouchEvent", { type, touchPoints });
    await this.nextFrame();
  }

  text(selector) {
    return this.read(`document.querySelector('${selector}').textContent`);
  }

  // Presses grid points by name, as in "A2 C7", with Mark in hand.
  async mark(names) {
    await this.click("#tool-mark");
    for (const name of names.split(" ")) {
      await this.clickAt(await this.spot(name.charCodeAt(0) - 65, name[1] - 1));
    }
  }
}
