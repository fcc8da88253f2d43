// Drives the built site in Chromium, on the real clock, with each tab in its own process. A page
// test can't show a tab that's busy, forced colors, refused storage or a mouse's middle button.
import { spawn, spawnSync } from "node:child_process";
import { mkdtempSync, readFileSync, rmSync } from "node:fs";
import { createServer } from "node:http";
import { tmpdir } from "node:os";
import { extname, join } from "node:path";
import { setTimeout as sleep } from "node:timers/promises";

export { sleep };

const types = { ".html": "text/html", ".js": "text/javascript", ".css": "text/css", ".svg": "image/svg+xml" };
const server = createServer((request, response) => {
  const path = new URL(request.url, "http://site").pathname.replace(/^\/$/, "/index.html");
  try {
    const body = readFileSync(join(process.env.SITE, path));
    response.writeHead(200, { "content-type": types[extname(path)] }).end(body);
  } catch {
    response.writeHead(404).end();
  }
});
await new Promise((listening) => server.listen(0, "127.0.0.1", listening));

const program = [process.env.CHROME_PATH, process.env.CHROME, "chromium", "chromium-browser", "google-chrome"]
  .find((name) => name && spawnSync(name, ["--version"]).status === 0);
if (!program) throw new Error("Chromium wasn't found on PATH, or by CHROME_PATH");

const profile = mkdtempSync(join(tmpdir(), "ripples-"));
const flags = ["--headless", "--no-sandbox", "--remote-debugging-pipe", `--user-data-dir=${profile}`];
const chromium = spawn(program, flags, { stdio: ["ignore", "ignore", "ignore", "pipe", "pipe"] });

const awaited = new Map();
let lastId = 0;
let received = "";
chromium.stdio[4].setEncoding("utf8").on("data", (chunk) => {
  const messages = (received + chunk).split("\0");
  received = messages.pop();
  for (const { id, result, error } of messages.map((text) => JSON.parse(text))) {
    if (error) awaited.get(id)?.reject(new Error(error.message));
    else awaited.get(id)?.resolve(result);
    awaited.delete(id);
  }
});

function call(method, params = {}, sessionId = undefined) {
  const id = ++lastId;
  chromium.stdio[3].write(JSON.stringify({ id, method, params, sessionId }) + "\0");
  return new Promise((resolve, reject) => awaited.set(id, { resolve, reject }));
}

// Where a move's pearl and arrow are on the board, by puzzle, tile and index.
const places = {
  "1 3,0": [[0.95, -0.31], [-0.19, -0.76]],
  "2 7,0": [[-1.54, -1.12], [0.01, -1.31]],
  "2 0,3": [[-0.59, 0.81], [-0.66, -0.42]],
  "2 3,0": [[0.95, -0.31], [-0.19, -0.76]],
  "12 38,3": [[-5.93, 3.55], [-4.79, 2.48]],
};

class Tab {
  constructor(session) { this.call = (method, params) => call(method, params, session); }

  async run(expression) {
    const { result, exceptionDetails } = await this.call("Runtime.evaluate", { expression, returnByValue: true, awaitPromise: true });
    if (exceptionDetails) throw new Error(`${expression}: ${result.description}`);
    return result.value;
  }

  async until(expression) {
    for (const deadline = Date.now() + 60_000; Date.now() < deadline; await sleep(20)) {
      if (await this.run(expression).catch(() => false)) return;
    }
    throw new Error(`this never became true: ${expression}`);
  }

  // This doesn't wait for the page.
  async visit(puzzle) {
    this.puzzle = puzzle;
    await this.run("window.isLeft = true");
    await this.call("Page.navigate", { url: `http://127.0.0.1:${server.address().port}/?puzzle=${puzzle}` });
  }

  shown() { return this.until(`!window.isLeft && document.querySelector("#title small").textContent == "No. ${this.puzzle}"`); }
  drawn() { return this.run("new Promise((done) => requestAnimationFrame(() => requestAnimationFrame(done)))"); }
  async load(puzzle = this.puzzle) { await this.visit(puzzle); await this.shown(); }
  text(selector) { return this.run(`[...document.querySelectorAll("${selector}")].map((it) => it.textContent).join("|")`); }

  button(label) {
    return this.run(`{
      const box = [...document.querySelectorAll("button")].find((it) => it.textContent == "${label}").getBoundingClientRect();
      ({ x: box.x + box.width / 2, y: box.y + box.height / 2 })
    }`);
  }

  // The pearl and the arrow of a move, in the window.
  places(move) {
    return this.run(`${JSON.stringify(places[`${this.puzzle} ${move}`])}
      .map((at) => new DOMPoint(...at).matrixTransform(board.getScreenCTM())).map(({ x, y }) => ({ x, y }))`);
  }

  // As with a person's, a press and its release go out at once, even if the page is busy.
  mouse(type, at, button) { return this.call("Input.dispatchMouseEvent", { type, ...at, button, clickCount: 1 }); }
  click(at, button = "left") { return Promise.all(["mousePressed", "mouseReleased"].map((type) => this.mouse(type, at, button))); }

  tap(at) {
    return Promise.all([["touchStart", [at]], ["touchEnd", []]]
      .map(([type, touchPoints]) => this.call("Input.dispatchTouchEvent", { type, touchPoints })));
  }

  key(key) { return Promise.all(["keyDown", "keyUp"].map((type) => this.call("Input.dispatchKeyEvent", { type, key }))); }
  async press(label) { await this.click(await this.button(label)); }

  async send(move) {
    const runs = Number(await this.text("#runs"));
    for (const at of await this.places(move)) await this.click(at);
    await this.until(`runs.textContent == ${runs + 1} && document.querySelector(".pearls") != null`);
  }
}

async function openTab(browserContextId, puzzle) {
  const { targetId } = await call("Target.createTarget", { url: "about:blank", browserContextId, newWindow: true });
  const tab = new Tab((await call("Target.attachToTarget", { targetId, flatten: true })).sessionId);
  await tab.call("Emulation.setDeviceMetricsOverride", { width: 1280, height: 800, deviceScaleFactor: 1, mobile: false });
  if (puzzle) await tab.load(puzzle);
  return tab;
}

// Each test starts with nothing saved, and is given a function that opens a tab.
export async function test(title, steps) {
  const { browserContextId } = await call("Target.createBrowserContext");
  try {
    await steps((puzzle) => openTab(browserContextId, puzzle));
    console.log(`ok: ${title}`);
  } catch (error) {
    console.log(`FAILED: ${title}\n${error.message}`);
    process.exitCode = 1;
  }

  await call("Target.disposeBrowserContext", { browserContextId });
}

export async function finish() {
  await new Promise((ended) => { chromium.on("exit", ended); call("Browser.close").catch(() => {}); });
  server.close();
  rmSync(profile, { recursive: true, force: true, maxRetries: 10 });
}
