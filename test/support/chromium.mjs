// Serves the built site on the loopback address, and drives one Chromium tab by its debugging pipe.
import { spawn } from "node:child_process";
import { once } from "node:events";
import { existsSync, mkdtempSync, readFileSync } from "node:fs";
import { rm } from "node:fs/promises";
import { createServer } from "node:http";
import { tmpdir } from "node:os";
import { delimiter, extname, join } from "node:path";
import { tabOf } from "./tab.mjs";

const types = {
  ".html": "text/html",
  ".css": "text/css",
  ".js": "text/javascript",
  ".wasm": "application/wasm",
};

function serve(site) {
  return createServer((request, response) => {
    const path = new URL(request.url, "http://127.0.0.1").pathname;
    const file = join(site, path === "/" ? "index.html" : path);
    if (!existsSync(file)) return response.writeHead(404).end();
    response.setHeader("content-type", types[extname(file)] ?? "application/octet-stream");
    response.end(readFileSync(file));
  }).listen(0, "127.0.0.1");
}

function findChromium() {
  const names = ["chromium", "chromium-browser", "google-chrome", "chrome-headless-shell"];
  const folders = process.env.PATH.split(delimiter);
  const onPath = folders.flatMap((it) => names.map((name) => join(it, name)));
  const found = process.env.CHROME_PATH ?? process.env.CHROME ?? onPath.find(existsSync);
  if (!found) throw new Error("Chromium isn't on the PATH, and CHROME_PATH isn't set");
  return found;
}

// Returns a function that sends a command and waits for its result. A zero byte ends each message.
function connect(browser) {
  const waiting = new Map();
  let unread = "";

  // A write fails once Chromium has stopped, which `withTab` reports.
  browser.stdio[3].on("error", () => {});
  browser.stdio[4].setEncoding("utf8").on("data", (text) => {
    const messages = (unread + text).split("\0");
    unread = messages.pop();
    for (const { id, result, error } of messages.map((it) => JSON.parse(it))) {
      if (error) waiting.get(id)?.reject(new Error(error.message));
      else waiting.get(id)?.resolve(result);
    }
  });

  return (method, params = {}, sessionId) =>
    new Promise((resolve, reject) => {
      const id = waiting.size + 1;
      waiting.set(id, { resolve, reject });
      browser.stdio[3].write(JSON.stringify({ id, method, params, sessionId }) + "\0");
    });
}

// Calls `use` with a tab. Everything is stopped when that ends, or after `seconds`.
export async function withTab(site, seconds, use) {
  const profile = mkdtempSync(join(tmpdir(), "star-spikes-"));
  const flags = ["--headless", "--remote-debugging-pipe", `--user-data-dir=${profile}`];

  // Chromium won't start its sandbox as root, and it only loads this project's page.
  if (process.getuid?.() === 0) flags.push("--no-sandbox");
  const browser = spawn(findChromium(), [...flags, "--disable-background-networking"], {
    stdio: ["ignore", "ignore", "ignore", "pipe", "pipe"],
    timeout: seconds * 1000,
  });
  const closed = once(browser, "close");
  const stopped = closed.then(() => Promise.reject(new Error("Chromium stopped, or timed out")));
  const server = serve(site);
  const command = connect(browser);
  const send = (...message) => Promise.race([command(...message), stopped]);
  try {
    const { targetId } = await send("Target.createTarget", { url: "about:blank" });
    const { sessionId } = await send("Target.attachToTarget", { targetId, flatten: true });
    const url = `http://127.0.0.1:${server.address().port}/`;
    await send("Browser.setDownloadBehavior", { behavior: "allow", downloadPath: profile });
    await use(tabOf(url, profile, (method, params) => send(method, params, sessionId)));
  } finally {
    // If it were killed, its helpers would go on writing to the profile.
    await send("Browser.close").catch(() => browser.kill());
    await closed;
    server.close();
    await rm(profile, { recursive: true, force: true, maxRetries: 10 });
  }
}
