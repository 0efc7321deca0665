// Serves the built site, and drives Chromium, for the scripts beside this file.
import { spawn } from "node:child_process";
import { once } from "node:events";
import { mkdtempSync, readFile, rmSync } from "node:fs";
import { createServer } from "node:http";
import { tmpdir } from "node:os";
import { extname, join } from "node:path";

function serveSite() {
  const types = { ".html": "text/html", ".js": "text/javascript", ".css": "text/css" };
  return createServer((request, response) => {
    const path = new URL(request.url, "http://site").pathname.replace(/\/$/, "/index.html");
    readFile(join(process.env.SITE, path), (error, body) => {
      response.writeHead(error ? 404 : 200, { "content-type": types[extname(path)] ?? "" });
      response.end(body);
    });
  }).listen(0, "127.0.0.1");
}

// Starts Chromium, and gives a function that sends a command to a tab by the DevTools protocol.
async function openTab(profile) {
  const flags = ["--headless", "--remote-debugging-pipe", `--user-data-dir=${profile}`];
  flags.push("--autoplay-policy=document-user-activation-required");
  if (process.env.STET_NO_BROWSER_SANDBOX == "1") flags.push("--no-sandbox");
  const browser = spawn(process.env.CHROME_PATH ?? process.env.CHROME ?? "chromium", flags, {
    stdio: ["ignore", "ignore", "ignore", "pipe", "pipe"],
    timeout: 300_000,
  });
  const waiting = new Map();
  let unread = "", lastId = 0, sessionId;
  browser.stdio[4].setEncoding("utf8").on("data", chunk => {
    const messages = (unread + chunk).split("\0");
    unread = messages.pop();
    for (const message of messages.map(it => JSON.parse(it))) {
      waiting.get(message.id ?? message.method)?.(message);
    }
  });

  const closed = once(browser, "close");
  const reply = key => Promise.race([
    new Promise(resolve => waiting.set(key, resolve)),
    closed.then(() => ({ error: { message: "Chromium has stopped" } })),
  ]);
  async function send(method, params = {}) {
    browser.stdio[3].write(JSON.stringify({ id: ++lastId, method, params, sessionId }) + "\0");
    const { error, result } = await reply(lastId);
    const failure = error?.message ?? result.exceptionDetails?.exception.description;
    if (failure) throw new Error(`${method}: ${failure}`);
    return result;
  }

  const { targetId } = await send("Target.createTarget", { url: "about:blank" });
  ({ sessionId } = await send("Target.attachToTarget", { targetId, flatten: true }));
  await send("Page.enable");
  return {
    send,
    async visit(url) {
      await Promise.all([reply("Page.loadEventFired"), send("Page.navigate", { url })]);
    },
    async run(code, ...values) {
      const expression = `(${code})(...${JSON.stringify(values)})`;
      const options = { expression, awaitPromise: true, returnByValue: true };
      return (await send("Runtime.evaluate", options)).result.value;
    },

    // Calls one of the functions that a script has left in the page's `probe`.
    probe(name, ...values) {
      return this.run((name, values) => probe[name](...values), name, values);
    },
    async close() {
      // If it were killed, its helpers might go on writing to the profile as that's removed.
      browser.stdio[3].write(JSON.stringify({ id: ++lastId, method: "Browser.close" }) + "\0");
      await closed;
    },
  };
}

// Puts fingers down or moves them, or with no points lifts them.
export function touch(tab, type, ...points) {
  const touchPoints = points.map(({ x, y }, id) => ({ x, y, id }));
  return tab.send("Input.dispatchTouchEvent", { type, touchPoints });
}

const eventTypes = {
  finger: { down: "touchStart", move: "touchMove", up: "touchEnd" },
  mouse: { down: "mousePressed", move: "mouseMoved", up: "mouseReleased" },
};

// Has the "mouse" or a "finger" go "down", "move" or come "up" at a point of the window. The
// timestamp is in seconds, and is the present if it's left out.
export function point(tab, pointer, action, { x, y }, { clickCount = 1, timestamp } = {}) {
  const type = eventTypes[pointer][action];
  if (pointer == "mouse") {
    return tab.send("Input.dispatchMouseEvent", { type, x, y, button: "left", clickCount, timestamp });
  }
  const touchPoints = action == "up" ? [] : [{ x, y }];
  return tab.send("Input.dispatchTouchEvent", { type, touchPoints, timestamp });
}

export function fail(message) {
  console.error(message);
  process.exitCode = 1;
}

// Gives `steps` a blank tab and the site's address, and tidies up after them.
export async function withTab(steps) {
  const profile = mkdtempSync(join(tmpdir(), "ticklish-"));
  const server = serveSite();
  await once(server, "listening");
  const tab = await openTab(profile);
  try {
    await steps(tab, `http://127.0.0.1:${server.address().port}/`);
  } finally {
    await tab.close();
    server.close();
    rmSync(profile, { recursive: true, force: true, maxRetries: 5 });
  }
}
