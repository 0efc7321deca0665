// Opens the game, and gives the scripts' code in the page a `game` by which to find its parts.

// This runs in the page, before its own script.
function prepare(save, hasFewFrames) {
  const storageKey = "ticklish-monster";
  localStorage.setItem(storageKey, save);

  const nextFrame = requestAnimationFrame;
  if (hasFewFrames) window.requestAnimationFrame = draw => setTimeout(() => nextFrame(draw), 100);

  window.game = {
    // The maps are drawn in the picture's units, so their patches say where the arm's are.
    pictureWidth: 1100,
    patches: () => [...document.querySelector("svg:has(.patch)").querySelectorAll(".patch")],
    nameOf: patch => patch.querySelector(".name").textContent,
    cornersOf: patch => [...patch.querySelector(".skin").points],

    centerOf(name) {
      const corners = game.cornersOf(game.patches().find(patch => game.nameOf(patch) == name));
      const mean = axis => corners.reduce((sum, corner) => sum + corner[axis], 0) / corners.length;
      return { x: mean("x"), y: mean("y") };
    },

    // Turns a point of the picture into one of the window.
    onArm({ x, y }) {
      const box = document.querySelector("#arm").getBoundingClientRect();
      const scale = box.width / game.pictureWidth;
      return { x: box.x + x * scale, y: box.y + y * scale };
    },

    press(label) {
      [...document.querySelectorAll("button")].find(it => it.innerText.trim() == label).click();
    },

    save: () => localStorage.getItem(storageKey),
  };
}

// Opens the page from this save, on a screen of this size. With no GPU, every frame of the picture
// is slow, so few are drawn unless the script waits on them.
export async function openGame(tab, url, options) {
  const { width, height, hasTouch = true, save = "{}", hasFewFrames = true } = options;
  await tab.send("Emulation.setDeviceMetricsOverride", {
    width, height, deviceScaleFactor: 1, mobile: hasTouch,
  });
  await tab.send("Emulation.setTouchEmulationEnabled", { enabled: hasTouch });
  const source = `(${prepare})(${JSON.stringify(save)}, ${hasFewFrames})`;
  const script = await tab.send("Page.addScriptToEvaluateOnNewDocument", { source });
  await tab.visit(url);
  await tab.send("Page.removeScriptToEvaluateOnNewDocument", script);

  // The first screen comes as HTML, and the picture is drawn once the page's script has started.
  await tab.run(async () => {
    const arm = () => document.querySelector("#arm").getContext("2d");
    do await new Promise(requestAnimationFrame);
    while (arm().getImageData(800, 700, 1, 1).data[3] == 0);
  });
}

// The point of the window that's at the middle of a patch of the arm, such as "C2".
export function placeOf(tab, name) {
  return tab.run(name => game.onArm(game.centerOf(name)), name);
}
