// Saved games, for the scripts beside this file to start from.

const patches = [..."1234"].flatMap(row => [..."ABCDEFGH"].map(column => column + row));

// Each map is its ticklish patches, its calming ones, and what it answers to.
export function saveFor({ number, maps, isConfirmed = true, wish = 1, hasMissed = false, notebook }) {
  const sketches = maps.map(([ticklish, calming = "", taste = "anything"], tuft) => {
    const zoneOf = patch =>
      ticklish.includes(patch) ? "ticklish" : calming.includes(patch) ? "calming" : "plain";
    return [tuft, { map: { zones: patches.map(zoneOf), taste }, is_confirmed: isConfirmed }];
  });
  const visit = { sketches, wishes_granted: wish - 1, had_missed_wish: hasMissed, notebook };
  return JSON.stringify({ visits: [[number, visit]], last_monster: number });
}

// These maps are written by hand, so that they don't depend on the code that they check.
export const pip = { number: 0, maps: [["C2 D2 D3"], ["D2 E2 E3 F2"]] };
export const nib = { number: 2, maps: [["C2 C3 D3"], ["D3", "D2 E3 D4"], ["F2", "F1 G1 E2 G2 F3 G3"]] };
export const swoosh = {
  number: 3,
  maps: [
    ["C2 D2 D3", "", "strokes_out"],
    ["D2 D3", "D1 E1 C2 E2 E3"],
    ["D2 E2", "C2 F2 D3 E3 F3", "strokes_in"],
  ],
};
const gran = {
  number: 5,
  maps: [
    ["B2 C3", "C1 C2 D3 B4 C4"],
    ["C2 C3 D3", "C1 D1 B2 D2 B3 E3", "strokes_in"],
    ["D2 D3 E3", "D1 E1 C2 E2 C3 F3"],
    ["E2 E3 F3", "", "strokes_out"],
    ["F2", "F1 G1 E2 G2 F3 G3"],
  ],
};

// There are 29 sweeps here, with the longest names that a sweep can have. The last note raises Lime.
const besides = patches.slice(3).map(patch => `sA1 s${patch}`);
const notebook = {
  notes: besides.flatMap(fixed => [`${fixed} sB1`, `${fixed} sC1`]).concat("sD2 sD3 sE3"),
  sweeps: besides.map(fixed => ({ fixed, tool: "stroke_in" })),
};

// Gran has the most tufts, so her notebook is the fullest.
export const granPhases = {
  mapping: saveFor({ ...gran, maps: gran.maps.slice(0, 2), notebook }),
  wishing: saveFor({ ...gran, hasMissed: true }),
  finished: saveFor({ ...gran, wish: 5 }),
};
