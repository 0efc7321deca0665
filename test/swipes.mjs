#!/usr/bin/env node
// Wherever the page has stopped, a swipe can take it on or back, from a square of the screen that's
// 40 pixels across, and that changes nothing else. A finger on any part of a patch never scrolls.
//
// This is a script because a page test can't ask what's at a point, or leave the page zoomed in.
import { setTimeout as sleep } from "node:timers/promises";
import { fail, touch, withTab } from "./chromium.mjs";
import { openGame } from "./game.mjs";
import { granPhases } from "./saves.mjs";

const side = 40;
const swipeLength = 80;

// Phones held sideways are where the page once got stuck, so they get every phase and more swipes.
const sidewaysPhones = [[640, 360], [568, 320], [844, 390]];

// A browser's bars leave less of a phone's screen than its full size.
const otherScreens = [
  [480, 320], [568, 232], [641, 280], [932, 330], [1001, 400], [320, 480], [390, 800], [768, 1024],
  [1024, 600],
];

// Each says how many swipes to try with a finger, in each phase that it checks.
const rounds = [
  { screens: sidewaysPhones, swipes: { mapping: 9, wishing: 1, finished: 1 } },
  { screens: otherScreens, swipes: { mapping: 1 } },
];

// This runs in the page.
function installProbe(side, swipeLength) {
  const grid = 20;
  const steps = (from, to) =>
    Array.from({ length: Math.floor((to - from) / grid) + 1 }, (_, i) => from + i * grid);

  // A list that scrolls by itself may be very long, so a swipe in one doesn't count.
  function scrollsPage(x, y) {
    for (let at = document.elementFromPoint(x, y); at != document.documentElement; at = at.parentElement) {
      const { touchAction, overflowY } = getComputedStyle(at);
      if (!/auto|manipulation|pan-y/.test(touchAction)) return false;
      if (overflowY == "auto" && at.scrollHeight > at.clientHeight + 1) return false;
    }
    return true;
  }

  // Finds a square with room for a finger to go up (-1) or down (1) from any part of it.
  function squareFor(way) {
    const [top, bottom] = way < 0 ? [swipeLength, innerHeight] : [0, innerHeight - swipeLength];
    for (const y of steps(top, bottom - side - 1)) {
      for (const x of steps(0, innerWidth - side - 1)) {
        const isFree = steps(x, x + side).every(i => steps(y, y + side).every(j => scrollsPage(i, j)));
        if (isFree) return { x, y };
      }
    }
  }

  window.probe = {
    stops() {
      const end = document.documentElement.scrollHeight - innerHeight;
      const ways = top => [...(top < end ? [-1] : []), ...(top > 0 ? [1] : [])];
      return [...steps(0, end - 1), end].flatMap(top => {
        scrollTo(0, top);
        return ways(top).map(way => ({ top, way, square: squareFor(way) }));
      });
    },

    patchesThatScroll() {
      const found = new Set();
      for (const surface of document.querySelectorAll("#arm, #map")) {
        for (const patch of game.patches()) {
          for (const corner of game.cornersOf(patch)) {
            const place = () =>
              surface.id == "map" ? corner.matrixTransform(surface.getScreenCTM()) : game.onArm(corner);
            scrollBy(0, place().y - innerHeight / 2);
            const { x, y } = place();
            if (x < innerWidth && scrollsPage(x, y)) found.add(game.nameOf(patch));
          }
        }
      }
      return [...found];
    },

    state: () => [document.body.innerText, game.save()].join(),
  };
}

// The finger rests before it lifts, so that the page isn't flung.
async function swipe(tab, from, way) {
  await touch(tab, "touchStart", from);
  for (const part of [0.5, 1]) {
    await touch(tab, "touchMove", { x: from.x, y: from.y + way * swipeLength * part });
  }
  await sleep(100);
  await touch(tab, "touchEnd");
}

async function checkSwipes(tab, name, tries) {
  await tab.run(installProbe, side, swipeLength);
  const loose = await tab.probe("patchesThatScroll");
  if (loose.length > 0) fail(`${name}: a finger on ${loose.join(", ")} would scroll`);

  const stops = await tab.probe("stops");
  const stuck = stops.filter(stop => !stop.square).map(stop => stop.top);
  if (stuck.length > 0) return fail(`${name}: stuck at places from ${stuck[0]} to ${stuck.at(-1)}`);

  // Those squares were found by their styles, so some are tried with a finger too.
  const before = await tab.probe("state");
  for (let i = 0; i < tries; i++) {
    const { top, way, square } = stops[Math.floor(stops.length * (i + 0.5) / tries)];
    await tab.run(top => {
      scrollTo(0, top);
      return new Promise(requestAnimationFrame);
    }, top);
    await swipe(tab, { x: square.x + side, y: square.y + side }, way);
    const moved = await tab.run(() => scrollY) - top;
    if (moved * way >= 0) fail(`${name}: a swipe at ${top} moved the page by ${moved}`);
  }

  if (await tab.probe("state") != before) fail(`${name}: swipes changed the game`);
}

// Zoomed in, the skin or the map can fill the screen, and then two fingers are the only way out.
async function checkZoom(tab, surface) {
  await tab.send("Emulation.setPageScaleFactor", { pageScaleFactor: 4 });
  await tab.run(async surface => {
    document.querySelector(surface).scrollIntoView({ block: surface == "#arm" ? "end" : "center", inline: "center" });
    for (let frame = 0; frame < 3; frame++) await new Promise(requestAnimationFrame);
  }, surface);
  const fingers = gap => [{ x: 80 - gap, y: 20 }, { x: 80 + gap, y: 20 }];
  await touch(tab, "touchStart", ...fingers(40));
  for (const gap of [30, 20, 10]) await touch(tab, "touchMove", ...fingers(gap));
  await touch(tab, "touchEnd");
  if (await tab.run(() => visualViewport.scale) >= 4) fail(`a pinch on ${surface} didn't zoom out`);
}

await withTab(async (tab, url) => {
  for (const { screens, swipes } of rounds) {
    for (const [width, height] of screens) {
      for (const [phase, tries] of Object.entries(swipes)) {
        await openGame(tab, url, { width, height, save: granPhases[phase] });
        await checkSwipes(tab, `${width} by ${height}, ${phase}`, tries);
      }
    }
  }

  for (const surface of ["#arm", "#map"]) {
    await openGame(tab, url, { width: 640, height: 360 });
    await checkZoom(tab, surface);
  }
});
