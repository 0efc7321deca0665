#!/usr/bin/env node
// In every phase, all of the notebook is on its paper. No word is cut off, or runs out of its
// control, or over another, and nothing scrolls sideways.
//
// This is a script because a page test can't set the browser's type, or measure a line of text.
import { fail, withTab } from "./chromium.mjs";
import { openGame } from "./game.mjs";
import { granPhases } from "./saves.mjs";

const screens = [
  ...[320, 340, 360, 390, 640, 641].map(width => ({ width, height: 700, type: 16 })),
  { width: 400, height: 300, type: 16 },
  { width: 568, height: 320, type: 16 },
  { width: 320, height: 640, type: 16, hasTouch: false },
  { width: 1001, height: 700, type: 16, hasTouch: false },
  ...[16, 18, 20, 22, 24].map(type => ({ width: 1366, height: 768, type, hasTouch: false })),
];

// What's pressed in each phase. The notebook is measured before the first and after each.
const presses = {
  mapping: [
    ".switch input", ".sweeps button", "#arm", ".tally button", '[role="tab"]:nth-child(2)',
    "nav :nth-child(4)", "nav :nth-child(5)", "nav :nth-child(7)",
  ],
  wishing: [".actions button", ".actions button", ".go", ".actions button", ".actions button", ".go"],
  finished: ["#arm"],
};

// This runs in the page.
function faults(width) {
  const found = new Set();
  const notebook = document.querySelector(".notebook");
  const nameOf = element => `${element.localName} "${element.textContent.slice(0, 24)}"`;
  const isInside = (box, outer) =>
    box.left > outer.left - 1 && box.right < outer.right + 1
      && box.top > outer.top - 1 && box.bottom < outer.bottom + 1;

  const pageWidth = document.documentElement.scrollWidth;
  if (pageWidth > Math.min(width, document.documentElement.clientWidth)) {
    found.add(`the page is ${pageWidth} wide`);
  }

  const paper = notebook.getBoundingClientRect(), lines = [];
  for (const element of notebook.querySelectorAll(":not(.sr-only, svg *, option)")) {
    const { left, right } = element.getBoundingClientRect(), style = getComputedStyle(element);
    if (left < paper.left || right > paper.right) found.add(`${nameOf(element)} is off the paper`);
    if (style.overflowX != "visible" && element.scrollWidth > element.clientWidth + 1) {
      found.add(`${nameOf(element)} is cut off`);
    }

    for (const node of element.childNodes) {
      if (node.nodeType != Node.TEXT_NODE || node.data.trim() == "") continue;
      const range = new Range();
      range.selectNode(node);
      const holder = element.closest(".swatch, button, .confirmed, .awards, .notebook").getBoundingClientRect();
      for (const line of range.getClientRects()) {
        if (!isInside(line, holder)) found.add(`${nameOf(element)} runs over its edge`);
        if (!element.closest(".scroller")) lines.push({ element, line });
      }
    }
  }

  for (const { element, line } of lines) {
    const middle = line.top + line.height / 2;
    const covers = other => other.line != line && other.line.top < middle && middle < other.line.bottom
      && other.line.left < line.right - 1 && line.left < other.line.right - 1;
    if (lines.some(covers)) found.add(`${nameOf(element)} runs into other words`);
  }

  // A <select> keeps its words to itself, so they're measured in its type.
  for (const select of notebook.querySelectorAll("select")) {
    const style = getComputedStyle(select), pen = new OffscreenCanvas(1, 1).getContext("2d");
    pen.font = `${style.fontSize} ${style.fontFamily}`;
    const room = select.clientWidth - parseFloat(style.paddingLeft) - parseFloat(style.paddingRight);
    for (const option of select.options) {
      if (pen.measureText(option.text).width > room) found.add(`${nameOf(option)} is cut off`);
    }
  }

  return [...found];
}

// The arm is pressed by the keyboard, which needs no place.
async function press(selector) {
  const target = document.querySelector(selector);
  if (selector == "#arm") target.dispatchEvent(new KeyboardEvent("keydown", { key: " ", bubbles: true }));
  else target.click();
  await new Promise(resolve => setTimeout(resolve));
}

await withTab(async (tab, url) => {
  for (const screen of screens) {
    await tab.send("Page.setFontSizes", { fontSizes: { standard: screen.type } });
    for (const [phase, save] of Object.entries(granPhases)) {
      await openGame(tab, url, { ...screen, save });
      const found = new Set(await tab.run(faults, screen.width));
      for (const selector of presses[phase]) {
        await tab.run(press, selector);
        for (const fault of await tab.run(faults, screen.width)) found.add(fault);
      }

      if (found.size == 0) continue;
      const name = `${screen.width} by ${screen.height}, type ${screen.type}, ${phase}`;
      fail(`${name}: ${[...found].slice(0, 4).join("; ")}`);
    }
  }
});
