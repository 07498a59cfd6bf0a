// Drives the built site in Chromium, for what a page test can't do: another keyboard's keys, and a
// storage that has room for one thing but not the next.
import { spawn } from "node:child_process";
import { once } from "node:events";
import { mkdtempSync, readFileSync, rmSync } from "node:fs";
import { createServer } from "node:http";
import { tmpdir } from "node:os";
import { extname, join } from "node:path";
import { setTimeout as sleep } from "node:timers/promises";

const types = { ".html": "text/html", ".js": "text/javascript", ".css": "text/css" };

function serveFile(request, response) {
  const path = join(process.env.SITE, request.url === "/" ? "index.html" : request.url);
  try {
    response.setHeader("content-type", types[extname(path)] ?? "image/svg+xml");
    response.end(readFileSync(path));
  } catch {
    response.writeHead(404).end();
  }
}

// This runs in the page. Frames come only when they're asked for, a quarter of a second apart.
function takeOverFrames() {
  const waiting = [];
  let now = 0;
  window.requestAnimationFrame = (callback) => waiting.push(callback);
  window.play = async (ms) => {
    for (const end = now + ms; now < end; ) {
      now += 250;
      for (const callback of waiting.splice(0)) callback(now);
      await new Promise((resolve) => setTimeout(resolve));
    }
  };
}

// Returns a function that sends a command of the DevTools protocol, and gives its result.
function connect(browser) {
  const replies = new Map();
  let unread = "";
  browser.stdio[4].setEncoding("utf8").on("data", (text) => {
    const messages = (unread + text).split("\0");
    unread = messages.pop();
    for (const message of messages.map((json) => JSON.parse(json))) replies.get(message.id)?.(message);
  });

  return (method, params, sessionId) => new Promise((resolve, reject) => {
    const id = replies.size + 1;
    replies.set(id, ({ result, error }) => (error ? reject(new Error(error.message)) : resolve(result)));
    browser.stdio[3].write(JSON.stringify({ id, method, params, sessionId }) + "\0");
  });
}

class Page {
  constructor(send) { this.send = send; }

  // Calls a function in the page.
  async run(code, ...values) {
    const expression = `(${code})(...${JSON.stringify(values)})`;
    const reply = await this.send("Runtime.evaluate", { expression, awaitPromise: true, returnByValue: true });
    if (reply.exceptionDetails) throw new Error(reply.result.description);
    return reply.result.value;
  }

  textOf(selector) {
    return this.run((all) => [...document.querySelectorAll(all)].map((each) => each.textContent).join(" | "), selector);
  }

  async waitFor(selector) {
    for (let tries = 0; !(await this.textOf(selector)); tries++) {
      if (tries === 600) throw new Error(`${selector} never showed`);
      await sleep(100);
    }
  }

  click(label) {
    return this.run((name) => {
      [...document.querySelectorAll("button")].find((each) => (each.ariaLabel ?? each.textContent) === name).click();
    }, label);
  }

  play(ms) { return this.run((time) => play(time), ms); }

  // `code` is the key's place, and `key` is what it types.
  async hold(code, ms, key = code) {
    await this.send("Input.dispatchKeyEvent", { type: "keyDown", code, key });
    await this.play(ms);
    await this.send("Input.dispatchKeyEvent", { type: "keyUp", code, key });
  }

  // Finishes the Via Appia in 49 seconds with 5 jars broken, and waits for the tablet.
  async driveHasty() {
    await this.play(500);
    await this.hold("ArrowRight", 11_500);
    await this.hold("ArrowDown", 9_500);
    await this.hold("ArrowRight", 7_000);
    await this.play(10_000);
    await this.hold("ArrowDown", 11_750);
    await this.waitFor("#tablet-title");
  }
}

// Opens the menu, runs these steps, and closes everything again.
export async function withPage(steps) {
  const server = createServer(serveFile).listen(0, "127.0.0.1");
  await once(server, "listening");
  const profile = mkdtempSync(join(tmpdir(), "aqueduct-"));
  const flags = ["--headless", "--remote-debugging-pipe", `--user-data-dir=${profile}`];

  // Chromium won't start as root with its sandbox on.
  if (process.getuid() === 0) flags.push("--no-sandbox");
  const stdio = ["ignore", "ignore", "ignore", "pipe", "pipe"];
  const browser = spawn(process.env.CHROME_PATH ?? "chromium", flags, { stdio });
  const send = connect(browser);
  try {
    const { targetId } = await send("Target.createTarget", { url: "about:blank" });
    const { sessionId } = await send("Target.attachToTarget", { targetId, flatten: true });
    const page = new Page((method, params) => send(method, params, sessionId));
    await page.send("Page.enable");
    await page.send("Emulation.setFocusEmulationEnabled", { enabled: true });
    await page.send("Page.addScriptToEvaluateOnNewDocument", { source: `(${takeOverFrames})()` });
    await page.send("Page.navigate", { url: `http://127.0.0.1:${server.address().port}/` });
    await page.waitFor("#choose");
    await steps(page);
  } finally {
    send("Browser.close");
    await once(browser, "exit");
    server.close();
    rmSync(profile, { recursive: true, force: true, maxRetries: 10 });
  }
}
