#!/usr/bin/env node
// Until Tickle, the page shows nothing of a wish's result. So two trials that differ only in their
// patches must change the page in just the same way, once those patches' names are set aside.
//
// This is a script because a page test can't list an element's attributes or computed styles.
import { fail, point, withTab } from "./chromium.mjs";
import { openGame, placeOf } from "./game.mjs";
import { nib, pip, saveFor, swoosh } from "./saves.mjs";

// A case's trials have the same tools. The first touches only plain skin, and the last grants the
// wish. Once a wish has been missed, there's a Hint button too.
const cases = [
  { ...pip, wish: 1, tools: ["Feather"], trials: ["A1", "C2", "D2", "F2"] },
  { ...pip, wish: 2, hasMissed: true, tools: ["Stroke to hand"], trials: ["H4", "E3", "D2"] },
  { ...nib, wish: 1, tools: ["Ice cube"], trials: ["A2", "F2", "D3", "G2"] },
  { ...nib, wish: 2, tools: ["Feather", "Ice cube"], trials: ["A1 H4", "F2 D2", "D3 C2"] },
  {
    ...nib,
    wish: 3,
    hasMissed: true,
    tools: ["Feather", "Ice cube", "Ice cube"],
    trials: ["A1 A4 H4", "C2 D3 F2", "D3 C2 G2"],
  },
  { ...swoosh, wish: 1, tools: ["Stroke to shoulder"], trials: ["A1", "C2", "D2", "E2"] },
];

// This runs in the page.
function installProbe() {
  const arm = () => document.querySelector("#arm");
  const nextFrame = () => new Promise(requestAnimationFrame);

  // Sizes and places are left out, since some patches' names are wider than others.
  const isPlace = /^(cx|cy|width|height|(block|inline)-size|.*-origin|grid-template-.*)$/;
  const styleNames = [...getComputedStyle(document.body)]
    .filter(name => !isPlace.test(name) && !name.startsWith("--"));

  // Every text, class, attribute and computed style, each under a key that says whose it is.
  function describe(element, path, facts) {
    const note = (what, value) => facts.set(`${path} ${what}`, value);
    const texts = [...element.childNodes].filter(node => node.nodeType == Node.TEXT_NODE);
    note("text", texts.map(node => node.data).join(""));
    for (const name of element.classList) note(`class ${name}`, "on");
    for (const { name, value } of element.attributes) {
      const isPlaceOfTouch = element.matches("circle.touch") && ["cx", "cy"].includes(name);
      if (name != "class" && !isPlaceOfTouch) note(`attribute ${name}`, value);
    }

    for (const pseudo of ["", "::before", "::after"]) {
      const style = getComputedStyle(element, pseudo);
      if (pseudo && style.content == "none") continue;
      for (const name of style.display == "none" ? ["display"] : styleNames) {
        note(`style${pseudo} ${name}`, style.getPropertyValue(name));
      }
    }

    for (const [i, child] of [...element.children].entries()) {
      const step = child.matches(".patch") ? `[${game.nameOf(child)}]` : `${child.localName}:${i}`;
      describe(child, `${path}/${step}`, facts);
    }
  }

  // Counts the picture's pixels that have changed, away from the touches.
  function strayPixels(before, after, touched) {
    const scale = after.width / game.pictureWidth;
    const centers = touched.map(game.centerOf);
    const [old, now] = [before, after].map(image => new Uint32Array(image.data.buffer));
    let count = 0;
    for (let i = 0; i < now.length; i++) {
      if (old[i] == now[i]) continue;
      const [x, y] = [(i % after.width) / scale, i / after.width / scale];
      if (centers.every(center => Math.hypot(center.x - x, center.y - y) > 60)) count++;
    }
    return count;
  }

  async function look(touched) {
    await nextFrame();
    await nextFrame();
    for (const animation of document.getAnimations()) animation.finish();
    const facts = new Map();
    describe(document.documentElement, "", facts);
    const picture = arm().getContext("2d").getImageData(0, 0, arm().width, arm().height);
    return { touched, facts, picture };
  }

  let bare;
  const looks = { held: [], "let go": [] };
  window.probe = {
    async lookAtBareArm() { bare = await look([]) },
    async lookAt(moment, touched) { looks[moment].push(await look(touched)) },

    async press(label) {
      game.press(label);
      await nextFrame();
    },

    // Whatever one trial has changed, all of them must have changed alike.
    leaks(moment) {
      const hide = (text, { touched }) =>
        text?.replace(/\b[A-H][1-4]\b/g, name =>
          touched.includes(name) ? `<touch ${touched.indexOf(name)}>` : name);
      const show = (key, { touched }) => key.replace(/<touch (\d)>/g, (_, i) => touched[i]);
      const changed = new Set();
      const found = [];
      for (const seen of looks[moment]) {
        for (const [key, value] of seen.facts) {
          if (bare.facts.get(key) !== value) changed.add(hide(key, seen));
        }
        for (const key of bare.facts.keys()) if (!seen.facts.has(key)) changed.add(hide(key, seen));
        const count = strayPixels(bare.picture, seen.picture, seen.touched);
        if (count > 0) found.push(`${count} pixels away from ${seen.touched} have changed`);
      }

      if (changed.size == 0) found.push("the touches changed nothing, so this saw nothing");
      for (const key of changed) {
        const values = looks[moment].map(seen => hide(seen.facts.get(show(key, seen)), seen));
        if (new Set(values).size > 1) found.push(`${key} is in turn ${JSON.stringify(values)}`);
      }
      return found;
    },
  };
}

async function leaksIn(tab, url, example) {
  const screen = { width: 1280, height: 800, hasTouch: false, hasFewFrames: false };
  await openGame(tab, url, { ...screen, save: saveFor(example) });
  await tab.run(installProbe);
  await tab.probe("lookAtBareArm");
  for (const trial of example.trials) {
    await tab.probe("press", "Clear");
    const touched = trial.split(" ");
    for (const [i, name] of touched.entries()) {
      await tab.probe("press", example.tools[i]);
      const place = await placeOf(tab, name);
      await point(tab, "mouse", "down", place);
      if (i == touched.length - 1) await tab.probe("lookAt", "held", touched);
      await point(tab, "mouse", "up", place);
    }
    await tab.probe("lookAt", "let go", touched);
  }

  const found = [...await tab.probe("leaks", "held"), ...await tab.probe("leaks", "let go")];
  await tab.probe("press", "Tickle!");
  const isGranted = await tab.run(() => /Next wish|tickled pink/.test(document.body.innerText));
  return isGranted ? found : [...found, "the last trial didn't grant the wish"];
}

await withTab(async (tab, url) => {
  // With this, the picture stays still unless something changes.
  await tab.send("Emulation.setEmulatedMedia", {
    features: [{ name: "prefers-reduced-motion", value: "reduce" }],
  });
  for (const example of cases) {
    const found = await leaksIn(tab, url, example);
    if (found.length == 0) continue;
    const name = `Monster ${example.number}, wish ${example.wish}, on ${example.trials.join(", ")}`;
    fail([`${name}:`, ...found.slice(0, 5)].join("\n  "));
  }
});
