#!/usr/bin/env node
// Presses Print on the built site while its workers are held up, and reads the sheets at the moment
// that it prints. A page test can't see the page print, or stop a worker.
import assert from "node:assert/strict";
import { withTab } from "./support/chromium.mjs";
import { textsOf } from "./support/tab.mjs";

const facing = "The printed side faces the sky.";
const working = `${facing} The rotation is still being worked out.`;

// This runs in the page, before its own script.
function instrument(readSheets) {
  const held = [];
  let isHolding = false;
  window.prints = [];
  window.print = () => prints.push(readSheets());
  window.unanswered = 0;
  window.hold = () => (isHolding = true);
  window.release = (change = (message) => message) => {
    isHolding = false;
    for (const [worker, message] of held.splice(0)) worker.postMessage(change(message));
  };

  window.Worker = class extends Worker {
    constructor(url, options) {
      super(localStorage.getItem("has_workers") === "false" ? "missing.js" : url, options);
      this.addEventListener("message", () => unanswered--);
    }

    postMessage(...message) {
      if (isHolding) return held.push([this, ...message]);
      unanswered++;
      super.postMessage(...message);
    }
  };
}

const takePrints = (tab) => tab.run("prints.splice(0)");
const instruction = async (tab) => (await tab.texts("dialog ol li:last-of-type"))[0];
const recommended = async (tab) => (await tab.texts(".recommendation b"))[0].match(/\d+/)[0];

// Loads the page, and holds up all the work that comes after its first answer.
async function begin(tab, setup) {
  await tab.open({ setup, mask: "", has_workers: true });
  await tab.until(`${textsOf(".recommendation")}.length`);
  await tab.until(`${textsOf(".entry strong")}.length === 2`);
  await tab.run("hold()");
}

// Opens the template, and presses Print twice before the answer comes.
async function printEarly(tab) {
  for (const label of ["Print template", "Print", "Print"]) await tab.click(label);
  await tab.pause(100);
  assert.deepEqual(await takePrints(tab), [], "nothing should print before the rotation is known");
  assert.deepEqual(await tab.texts(".sheet p"), [working, working]);
  assert.equal(await instruction(tab), working);
}

async function assertPrintsOnce(tab, wanted) {
  await tab.until("prints.length");
  await tab.pause(100);
  assert.deepEqual(await takePrints(tab), [[wanted, wanted]]);
  assert.equal(await instruction(tab), wanted);
}

// Moves the companion behind three struts, and presses Print before the answer comes.
async function printEarlyBehindStruts(tab) {
  await begin(tab, { obstruction: { secondary: 25, struts: 3, thickness: 1, direction: 0 } });
  await tab.enter("Direction", 110);
  await printEarly(tab);
}

// Lets that answer come.
async function answerBehindStruts(tab) {
  const before = await recommended(tab);
  await tab.run("release()");
  while ((await recommended(tab)) === before) await tab.pause(20);
  assert.equal(await recommended(tab), "266");
}

const adviceBehindStruts =
  `${facing} Turn 266 on the dial to the north, for the least glare on a companion ` +
  "that's 6″ away toward 110°. This holds with a 25% secondary and 3 struts, 1 mm thick, " +
  "one toward 0°. Turn only the card.";

async function waitsForTheRotation(tab) {
  await printEarlyBehindStruts(tab);
  await answerBehindStruts(tab);
  await assertPrintsOnce(tab, adviceBehindStruts);
  await tab.click("Print");
  await assertPrintsOnce(tab, adviceBehindStruts);
}

async function isCalledOffByClosing(tab) {
  for (const close of [() => tab.click("Close"), () => tab.press("Escape")]) {
    for (const reopensFirst of [false, true]) {
      await printEarlyBehindStruts(tab);
      await close();
      if (reopensFirst) await tab.click("Print template");
      await answerBehindStruts(tab);
      if (!reopensFirst) await tab.click("Print template");
      await tab.pause(100);
      assert.equal(await instruction(tab), adviceBehindStruts);
      assert.deepEqual(await takePrints(tab), []);
    }
  }
}

// Takes one of six steps on the page, and the same in `model`.
async function takeStep(tab, model, choice) {
  if (choice === 0) {
    // With the dialog open, this stands for a change in another tab.
    await tab.enter("Direction", ++model.bearing);
    model.isKnown = false;
  } else if (choice === 1) {
    await tab.run("release()");
    do await tab.pause(20);
    while (await tab.run("unanswered"));
    await tab.run("hold()");
    model.isKnown = true;
  } else if (!model.isOpen || choice === 2) {
    await tab.click(model.isOpen ? "Close" : "Print template");
    model.isOpen = !model.isOpen;
    model.isWanted = false;
  } else {
    await tab.click("Print");
    model.isWanted = true;
  }
}

async function followsRandomSteps(tab) {
  await begin(tab, {});
  const model = { isOpen: false, isKnown: true, isWanted: false, bearing: 60 };
  let [seed, count] = [1, 0];
  for (let step = 0; step < 150; step++) {
    seed = (seed * 48271) % 2147483647;
    await takeStep(tab, model, seed % 6);
    await tab.pause(20);
    const { isOpen, isKnown, isWanted, bearing } = model;
    if (isOpen) assert.equal((await instruction(tab)) !== working, isKnown, `step ${step}'s words`);
    if (isWanted && isKnown) await tab.until("prints.length");
    const printed = await takePrints(tab);
    assert.equal(printed.length, isWanted && isKnown ? 1 : 0, `step ${step}'s prints`);
    for (const sheet of printed.flat()) {
      const rotation = await recommended(tab);
      assert.match(sheet, new RegExp(`Turn ${rotation} on the dial .* toward ${bearing}°`));
    }

    if (printed.length) [model.isWanted, count] = [false, count + 1];
  }

  assert(count > 10, "the steps should often print");
}

async function printsWithNothingToRecommend(tab) {
  for (const pattern of [null, "No mask", "Solid card"]) {
    await begin(tab, {});
    await (pattern ? tab.click(pattern) : tab.enter("Separation", 50));
    await printEarly(tab);
    await tab.run("release()");
    await assertPrintsOnce(tab, facing);
  }
}

async function printsIfTheWorkFails(tab) {
  await begin(tab, {});
  await tab.enter("Direction", 110);
  await printEarly(tab);
  await tab.run(`release((it) => JSON.parse(JSON.stringify(it).replace(/[0-4]{16384}/, "junk")))`);
  await assertPrintsOnce(tab, facing);

  await tab.open({ has_workers: false });
  for (const label of ["Print template", "Print"]) await tab.click(label);
  await assertPrintsOnce(tab, facing);
}

// Each begins by loading the page afresh, so any of them can be run alone.
const scenarios = {
  "Print waits for the rotation, and prints once": waitsForTheRotation,
  "Closing the dialog calls the print off": isCalledOffByClosing,
  "In any order of steps, it prints just what's asked for, with the answer": followsRandomSteps,
  "With nothing to recommend, it prints the first sentence alone": printsWithNothingToRecommend,
  "So it does if the work panics, or never starts": printsIfTheWorkFails,
};

await withTab(process.env.SITE, 180, async (tab) => {
  const source = `(${instrument})(() => ${textsOf(".sheet p")})`;
  await tab.send("Page.enable");
  await tab.send("Page.addScriptToEvaluateOnNewDocument", { source });
  for (const [title, scenario] of Object.entries(scenarios)) {
    console.log(title);
    await scenario(tab);
  }
});
