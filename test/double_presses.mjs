#!/usr/bin/env node
// The second half of a double press that closes something or moves the game on changes nothing,
// whatever comes under it. So after each first half, one control after another is put there.
//
// This is a script because a page test can't move a control, or choose when a press happened.
import { setTimeout as sleep } from "node:timers/promises";
import { fail, point, withTab } from "./chromium.mjs";
import { openGame } from "./game.mjs";
import { granPhases, pip, saveFor } from "./saves.mjs";

const button = text => ({ selector: "button", text });
const help = { selector: '[aria-label="How to play"]' };
const wrongMap = saveFor({ ...pip, maps: [["C2"]], isConfirmed: false });
const cherryTab = { selector: '[role="tab"]' };

// Each has the presses that lead up to it, and then the first half.
const firstHalves = {
  "Got it": { presses: [help, button("Got it")] },
  "beside the help": { presses: [help, { x: 4, y: 300 }] },
  "Dismiss": { save: `{"is_muted":0}`, presses: [button("Dismiss")] },
  "Check": { save: wrongMap, presses: [button("Check Cherry's map")] },
  "Next tuft": { save: granPhases.mapping, presses: [cherryTab, button("Next tuft")] },
  "Show me": { save: `{"visits":[[0,{"notebook":{"notes":["fC2"]}}]]}`, presses: [button("Show me")] },
  "a sweep": { save: granPhases.mapping, presses: [{ selector: ".sweeps button" }] },
  "Tickle": { save: saveFor(pip), presses: [{ selector: "#arm" }, button("Tickle!")] },
  "Start over": { save: granPhases.finished, presses: [button("Start over")] },
  "Next monster": { save: granPhases.finished, presses: [button("Next monster")] },
};

const controls = [
  "#map", "#arm", "select", ".switch", ".brushes :last-child", ".tufts",
  ".tool:last-child", "nav button:nth-child(3)", ".settings button", ".go", "h2",
];

// This runs in the page.
function installProbe() {
  // The middle of the picture isn't skin, and this point of anything else will do as well.
  function pointOf(element) {
    const { x, y, width, height } = element.getBoundingClientRect();
    return { x: x + width * 0.45, y: y + height * 0.62 };
  }

  // A control that has been moved mustn't be cut off, or make the page any wider.
  document.querySelector(".theater").style.overflow = "visible";
  document.querySelector(".page").style.overflowX = "clip";

  let moved;
  window.probe = {
    async find({ selector, text }) {
      const matches = () => [...document.querySelectorAll(selector)];
      let element;
      while (!(element = matches().find(it => !text || it.innerText.trim() == text))) {
        await new Promise(requestAnimationFrame);
      }
      for (const animation of document.getAnimations()) animation.finish();
      element.scrollIntoView({ block: "center" });
      return pointOf(element);
    },

    // Puts back the last control, and brings this one over everything, if the page has it now.
    bring(selector, { x, y }) {
      if (moved) moved.style.position = moved.style.zIndex = moved.style.translate = "";
      moved = document.querySelector(selector);
      if (!moved) return false;
      if (getComputedStyle(moved).position == "static") moved.style.position = "relative";
      moved.style.zIndex = 10;
      moved.style.transition = "none";
      const from = pointOf(moved);
      moved.style.translate = `${x - from.x}px ${y - from.y}px`;
      if (!moved.contains(document.elementFromPoint(x, y))) throw new Error(`${selector} is covered`);
      return true;
    },

    state: () => ({
      text: document.body.innerText,
      save: game.save(),
      focus: [...document.querySelectorAll("*")].indexOf(document.activeElement),
      selection: String(getSelection()),
      chosen: [...document.querySelectorAll(":open, :checked, [aria-pressed=true]")].map(it => it.outerHTML),
      scroll: scrollY,
    }),
  };
}

// A press carries its own time, so a slow machine can't turn a second half into a later press.
async function press(tab, pointer, spot, seconds, clickCount) {
  await point(tab, pointer, "down", spot, { clickCount, timestamp: seconds });
  await point(tab, pointer, "up", spot, { clickCount, timestamp: seconds + 0.005 });
  await sleep(30);
}

async function check(tab, url, pointer, name, { save, presses }) {
  await openGame(tab, url, { width: 412, height: 915, hasTouch: pointer == "finger", save });
  await tab.run(installProbe);

  let spot, seconds;
  for (const [i, target] of presses.entries()) {
    if (i > 0) await sleep(500);
    spot = target.selector ? await tab.probe("find", target) : target;
    seconds = Date.now() / 1000;
    await press(tab, pointer, spot, seconds, 1);
  }

  for (const [i, control] of controls.entries()) {
    if (!await tab.probe("bring", control, spot)) continue;
    const before = await tab.probe("state");
    await press(tab, pointer, spot, seconds + 0.1 + 0.03 * i, 2);
    const after = await tab.probe("state");
    const changed = Object.keys(before).filter(key => `${before[key]}` != `${after[key]}`);
    if (changed.length > 0) return fail(`${name}, by ${pointer}, and then ${control}: ${changed} changed`);
  }

  await tab.probe("bring", "nav button:nth-child(3)", spot);
  await sleep(500);
  await press(tab, pointer, spot, Date.now() / 1000, 1);
  if (!(await tab.probe("state")).text.includes("Map Nib's tufts")) {
    fail(`${name}, by ${pointer}: a later press didn't count`);
  }
}

await withTab(async (tab, url) => {
  for (const pointer of ["finger", "mouse"]) {
    for (const [name, example] of Object.entries(firstHalves)) await check(tab, url, pointer, name, example);
  }
});
