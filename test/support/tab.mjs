// What a script can do in a tab.
import { existsSync } from "node:fs";
import { rm } from "node:fs/promises";
import { join } from "node:path";
import { pathToFileURL } from "node:url";

const keyCodes = { Tab: 9, Escape: 27, ArrowLeft: 37 };

// Each of these gives an expression, for `run` or `until`.
export const element = (selector) => `document.querySelector(${JSON.stringify(selector)})`;
export const textsOf = (selector) =>
  `[...document.querySelectorAll(${JSON.stringify(selector)})].map((it) => it.textContent)`;

// This is the last with that label, since a dialog's Close comes after the field of view's.
const button = (label) => `[...document.querySelectorAll("button")]
  .findLast((it) => (it.ariaLabel ?? it.textContent) === ${JSON.stringify(label)})`;

// `send` sends the tab a command of Chromium's debugging protocol.
export function tabOf(url, downloads, send) {
  async function run(expression) {
    const options = { returnByValue: true, awaitPromise: true };
    const reply = await send("Runtime.evaluate", { expression, ...options });
    const { result, exceptionDetails } = reply;
    if (exceptionDetails) throw new Error(`${expression} threw ${result.description}`);
    return result.value;
  }

  async function until(expression) {
    while (!(await run(`Boolean(${expression})`))) await new Promise((it) => setTimeout(it, 20));
  }

  // This goes by the page's own timers, so whatever it had due by then has run.
  const pause = (ms) => run(`new Promise((it) => setTimeout(it, ${ms}))`);

  return {
    send,
    run,
    until,
    pause,
    texts: (selector) => run(textsOf(selector)),
    boxOf: (selector) => run(`${element(selector)}.getBoundingClientRect().toJSON()`),
    isDisabled: (label) => run(`${button(label)}.disabled`),

    async click(label) {
      await run(`${button(label)}.click()`);
      await pause(0);
    },

    // Sets an input or a slider. This is one step, since a redraw would put the old value back.
    enter(label, value) {
      return run(`{
        const input = ${element(`input[aria-label="${label}"]`)};
        input.value = "${value}";
        for (const it of ["input", "change"]) input.dispatchEvent(new Event(it, { bubbles: true }));
      }`);
    },

    async press(key) {
      for (const type of ["keyDown", "keyUp"]) {
        const event = { type, key, code: key, windowsVirtualKeyCode: keyCodes[key] };
        await send("Input.dispatchKeyEvent", event);
      }
    },

    // `deviceScaleFactor` is how many of the screen's pixels there are to one of the page's.
    resize(width, height, deviceScaleFactor = 1) {
      const screen = { width, height, deviceScaleFactor, mobile: false };
      return send("Emulation.setDeviceMetricsOverride", screen);
    },

    // Loads the page with these values in its storage.
    async open(saved) {
      await send("Page.navigate", { url: `${url}index.html` });
      for (const [key, value] of Object.entries(saved)) {
        await run(`localStorage.setItem("${key}", ${JSON.stringify(JSON.stringify(value))})`);
      }

      await send("Page.navigate", { url });
      await until(`location.href === "${url}" && ${element("#opening")}`);
    },

    // Calls `download`, and shows the file that it saves.
    async openDownload(name, download) {
      const file = join(downloads, name);
      await rm(file, { force: true });
      await download();
      while (!existsSync(file)) await run("null");
      await send("Page.navigate", { url: pathToFileURL(file).href });
      await until(`location.protocol === "file:" && document.readyState === "complete"`);
    },

    // The paper's size is in millimeters.
    async print({ width, height }) {
      const paper = { paperWidth: width / 25.4, paperHeight: height / 25.4 };
      return Buffer.from((await send("Page.printToPDF", paper)).data, "base64");
    },
  };
}
