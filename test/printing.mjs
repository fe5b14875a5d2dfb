#!/usr/bin/env node
// Presses Print on the built site while its workers are held up, and reads the sheets at the moment
// that it prints. A page test can't see the page print, or stop a worker.
import assert from "node:assert/strict";
import { withTab } from "./support/chromium.mjs";

const facing = "The printed side faces the sky.";
const working = `${facing} The rotation is still being worked out.`;

// This runs in the page, before its own script.
function instrument() {
  const held = [];
  let isHolding = false;
  window.texts = (selector) => [...document.querySelectorAll(selector)].map((it) => it.textContent);
  window.prints = [];
  window.print = () => prints.push(texts(".sheet p"));
  window.unanswered = 0;
  window.hold = () => (isHolding = true);
  window.release = (change = (message) => message) => {
    isHolding = false;
    for (const [worker, message] of held.splice(0)) worker.postMessage(change(message));
  };

  window.Worker = class extends Worker {
    constructor(url, options) {
      super(localStorage.getItem("has_workers") === "false" ? "missing.js" : url, options);
      this.addEventListener("message", () => unanswered--);
    }

    postMessage(...message) {
      if (isHolding) return held.push([this, ...message]);
      unanswered++;
      super.postMessage(...message);
    }
  };
}

await withTab(process.env.SITE, 180, async (tab) => {
  const pause = (ms) => tab.run(`new Promise((it) => setTimeout(it, ${ms}))`);
  const instruction = () => tab.run(`texts("dialog ol li:last-of-type")[0]`);
  const takePrints = () => tab.run("prints.splice(0)");

  // The dialog's Close comes after the one that's a field of view.
  async function click(label) {
    const buttons = `[...document.querySelectorAll("button")]`;
    await tab.run(`${buttons}.findLast((it) => it.textContent === "${label}").click()`);
    await pause(0);
  }

  function enter(label, value) {
    return tab.run(`{
      const field = document.querySelector('input[aria-label="${label}"]');
      field.value = "${value}";
      for (const it of ["input", "change"]) field.dispatchEvent(new Event(it, { bubbles: true }));
    }`);
  }

  async function escape() {
    const key = { key: "Escape", code: "Escape", windowsVirtualKeyCode: 27 };
    for (const type of ["keyDown", "keyUp"]) {
      await tab.send("Input.dispatchKeyEvent", { type, ...key });
    }
  }

  // Loads the page, and holds up all the work that comes after its first answer.
  async function begin(setup) {
    await tab.open({ setup, mask: "", has_workers: true });
    await tab.until(`texts(".recommendation").length && texts(".entry strong").length === 2`);
    await tab.run("hold()");
  }

  // Opens the template, and presses Print twice before the answer comes.
  async function printEarly() {
    for (const label of ["Print template", "Print", "Print"]) await click(label);
    await pause(100);
    assert.deepEqual(await takePrints(), [], "nothing should print before the rotation is known");
    assert.deepEqual(await tab.run(`texts(".sheet p")`), [working, working]);
    assert.equal(await instruction(), working);
  }

  async function assertPrintsOnce(wanted) {
    await tab.until("prints.length");
    await pause(100);
    assert.deepEqual(await takePrints(), [[wanted, wanted]]);
    assert.equal(await instruction(), wanted);
  }

  await tab.send("Page.enable");
  await tab.send("Page.addScriptToEvaluateOnNewDocument", { source: `(${instrument})()` });
  const obstruction = { secondary: 25, struts: 3, thickness: 1, direction: 0 };

  console.log("Print waits for the rotation, and prints once");
  await begin({ obstruction });
  const before = await tab.run(`texts(".recommendation b")[0]`);
  await enter("Direction", 110);
  await printEarly();
  await tab.run("release()");
  await tab.until(`texts(".recommendation b")[0] !== "${before}"`);
  const [best] = (await tab.run(`texts(".recommendation b")[0]`)).match(/\d+/);
  const advice =
    `${facing} Turn ${best} on the dial to the north, for the least glare on a companion ` +
    "that's 6″ away toward 110°. This holds with a 25% secondary and 3 struts, 1 mm thick, " +
    "one toward 0°. Turn only the card.";
  await assertPrintsOnce(advice);
  await click("Print");
  await assertPrintsOnce(advice);

  console.log("Closing the dialog calls the print off");
  for (const close of [() => click("Close"), escape]) {
    for (const reopensFirst of [false, true]) {
      await begin({ obstruction });
      await enter("Direction", 110);
      await printEarly();
      await close();
      if (reopensFirst) await click("Print template");
      await tab.run("release()");
      await tab.until(`texts(".recommendation b")[0] !== "${before}"`);
      if (!reopensFirst) await click("Print template");
      await pause(100);
      assert.equal(await instruction(), advice);
      assert.deepEqual(await takePrints(), []);
    }
  }

  console.log("In any order of steps, it prints just what's asked for, and only with the answer");
  await begin({});
  let [isOpen, isKnown, isWanted, bearing, seed, count] = [false, true, false, 60, 1, 0];
  for (let step = 0; step < 150; step++) {
    seed = (seed * 48271) % 2147483647;
    const choice = seed % 6;
    if (choice === 0) {
      // With the dialog open, this stands for a change in another tab.
      await enter("Direction", ++bearing);
      isKnown = false;
    } else if (choice === 1) {
      await tab.run("release()");
      do await pause(20);
      while (await tab.run("unanswered"));
      await tab.run("hold()");
      isKnown = true;
    } else if (!isOpen || choice === 2) {
      await click(isOpen ? "Close" : "Print template");
      [isOpen, isWanted] = [!isOpen, false];
    } else {
      await click("Print");
      isWanted = true;
    }

    await pause(20);
    if (isOpen) assert.equal((await instruction()) !== working, isKnown, `step ${step}'s words`);
    if (isWanted && isKnown) await tab.until("prints.length");
    const printed = await takePrints();
    assert.equal(printed.length, isWanted && isKnown ? 1 : 0, `step ${step}'s prints`);
    for (const sheet of printed.flat()) {
      const [rotation] = (await tab.run(`texts(".recommendation b")[0]`)).match(/\d+/);
      assert.match(sheet, new RegExp(`Turn ${rotation} on the dial .* toward ${bearing}°`));
    }

    if (printed.length) [isWanted, count] = [false, count + 1];
  }

  assert(count > 10, "the steps should often print");

  console.log("With nothing to recommend, it prints the first sentence alone");
  for (const pattern of [null, "No mask", "Solid card"]) {
    await begin({});
    await (pattern ? click(pattern) : enter("Separation", 50));
    await printEarly();
    await tab.run("release()");
    await assertPrintsOnce(facing);
  }

  console.log("So it does if the work panics, or never starts");
  await begin({});
  await enter("Direction", 110);
  await printEarly();
  await tab.run(`release((it) => JSON.parse(JSON.stringify(it).replace(/[0-4]{16384}/, "junk")))`);
  await assertPrintsOnce(facing);

  await tab.open({ has_workers: false });
  for (const label of ["Print template", "Print"]) await click(label);
  await assertPrintsOnce(facing);
});
