#!/usr/bin/env node
// A sound starts within half a second of its cause, or not at all.
//
// This is a script because a page test can't listen, and its clock isn't the one that sound keeps.
import { setTimeout as sleep } from "node:timers/promises";
import { fail, point, withTab } from "./chromium.mjs";
import { openGame, placeOf } from "./game.mjs";
import { pip, saveFor } from "./saves.mjs";

// This runs in the page. It notes when each note that reaches the speaker really starts.
function installProbe() {
  const voices = { 392: "Cherry", 440: "Mango" };
  const heard = [], causes = [], waiting = new Set(), outputs = new Map(), pitches = new Map();
  function spy(type, name, hear) {
    const real = type.prototype[name];
    type.prototype[name] = function (...values) {
      hear(this, ...values);
      return real.apply(this, values);
    };
  }

  spy(AudioNode, "connect", (node, output) => outputs.set(node, output));
  spy(AudioNode, "disconnect", node => outputs.delete(node));
  spy(AudioParam, "exponentialRampToValueAtTime", (param, value) => pitches.set(param, value));
  spy(OscillatorNode, "start", (tone, when) => waiting.add({ tone, when }));
  const isAudible = node => node && (node == node.context.destination || isAudible(outputs.get(node)));
  setInterval(() => {
    for (const note of waiting) {
      const { tone, when } = note, age = tone.context.currentTime - when;
      if (age <= 0) continue;
      waiting.delete(note);
      const voice = voices[pitches.get(tone.frequency)] ?? "fanfare";
      if (isAudible(tone)) heard.push({ voice, time: performance.now() - 1000 * age, causesSoFar: causes.length });
    }
  }, 5);

  // Whatever makes a tuft stand up changes this sentence.
  const outcome = document.querySelector("#outcome");
  new MutationObserver(() => causes.push({ text: outcome.innerText, time: performance.now() }))
    .observe(outcome, { subtree: true, childList: true, characterData: true });

  const sleep = ms => new Promise(resolve => setTimeout(resolve, ms));

  window.probe = {
    // Presses Tickle, and stops the sound's clock between these times after it, as a call might.
    async tickleHeldUp(from, until) {
      const { context } = [...outputs.keys()][0];
      const resume = context.resume.bind(context);
      const hold = () => {
        context.resume = () => new Promise(() => {});
        return context.suspend();
      };
      if (from == 0) await hold();
      game.press("Tickle!");
      if (from > 0) sleep(from).then(hold);
      await sleep(until);
      await resume();
    },

    // A giggle has three notes, and the fanfare five.
    sounds() {
      const counts = {};
      const isFirst = ({ voice }) => (counts[voice] = (counts[voice] ?? 0) + 1) % (voice == "fanfare" ? 5 : 3) == 1;
      return heard.filter(isFirst).map(({ voice, time, causesSoFar }) => {
        const isCause = cause => cause.text.includes(voice == "fanfare" ? " stand" : voice);
        const cause = causes.slice(0, causesSoFar)
          .findLast((cause, i) => isCause(cause) && !(i > 0 && isCause(causes[i - 1])));
        return { voice, delay: Math.round(time - cause?.time) };
      });
    },
  };
}

// Presses the first patch, takes this long to move over the others, and lets go.
async function drag(tab, pointer, path, ms) {
  const places = await Promise.all(path.split(" ").map(name => placeOf(tab, name)));
  for (const [i, place] of places.entries()) {
    await point(tab, pointer, i == 0 ? "down" : "move", place);
    await sleep(ms / places.length);
  }
  await point(tab, pointer, "up", places.at(-1));
}

// Each try has a new browser, which forbids sound until it has been tapped or clicked.
async function soundsOf(pointer, save, steps) {
  let sounds;
  await withTab(async (tab, url) => {
    await openGame(tab, url, { width: 390, height: 800, hasTouch: pointer == "finger", save });

    // A browser's first context is slow to make, and so are the picture's frames.
    await tab.run(() => {
      window.requestAnimationFrame = () => {};
      return new AudioContext().close();
    });
    await tab.run(installProbe);
    await steps(tab);
    await sleep(1000);
    sounds = await tab.probe("sounds");
  });
  return sounds;
}

// A busy machine can hold the page up for so long that it's right to stay silent, so a sound that's
// missing gets more tries. One that's late, or one too many, fails at once.
async function listen(name, { pointer, save, expected }, steps, tries = 4) {
  const sounds = await soundsOf(pointer, save, steps);
  const voices = sounds.map(sound => sound.voice);
  const isOnTime = sounds.every(sound => sound.delay <= 500);
  if (isOnTime && (!expected || voices.join(" ") == expected)) return;
  if (isOnTime && voices.length < expected.split(" ").length && tries > 1) {
    return listen(name, { pointer, save, expected }, steps, tries - 1);
  }

  fail(`${name}: expected ${expected ?? "sounds"} on time, and heard ${JSON.stringify(sounds)}`);
}

for (const [pointer, expected] of [["finger", "Cherry"], ["mouse", "Cherry Mango Mango Cherry Cherry"]]) {
  await listen(`a first drag by ${pointer}`, { pointer, expected }, async tab => {
    await drag(tab, pointer, "A2 B2 C2 D2 E2 F2 G2 H2 H3 G3 F3 E3 D3 C3 B3 A3", 3000);
    await sleep(2000);
    await drag(tab, pointer, "C2", 50);
  });
}

// The finger doesn't wait for the page before it lifts, or a busy machine would make it a long press.
await listen("a first tap", { pointer: "finger", expected: "Cherry" }, async tab => {
  const place = await placeOf(tab, "C2");
  const finger = action => point(tab, "finger", action, place);
  await Promise.all([finger("down"), sleep(50).then(() => finger("up"))]);
});

// Cherry stands up while the sound is off, and is still standing when it's turned on again.
await listen("the sound turned off and on", { pointer: "mouse", expected: "Mango" }, async tab => {
  const switchSound = () => tab.run(() => document.querySelector('[aria-label="Sound"]').click());
  await switchSound();
  await drag(tab, "mouse", "C2", 50);
  await sleep(600);
  await switchSound();
  await sleep(600);
  await drag(tab, "mouse", "F2", 50);
});

// A missed wish gives Cherry's giggle. Then one that's granted gives Mango's, and the fanfare.
const save = saveFor(pip);

// The clock is stopped from and until these milliseconds after the second Tickle. Where the sounds
// may fairly be played or dropped, none are listed, and any that come just have to be on time.
const holdUps = [
  { from: 0, until: 100, expected: "Cherry Mango fanfare" },
  { from: 0, until: 330 },
  { from: 0, until: 550, expected: "Cherry" },
  { from: 0, until: 1500, expected: "Cherry" },
  { from: 100, until: 700 },
];
for (const { from, until, expected } of holdUps) {
  await listen(`held up from ${from} to ${until} ms`, { pointer: "mouse", save, expected }, async tab => {
    await drag(tab, "mouse", "C2", 200);
    await tab.run(() => game.press("Tickle!"));
    await sleep(600);
    await drag(tab, "mouse", "C2 F2", 0);
    await tab.probe("tickleHeldUp", from, until);
  });
}
