.tufts { flex-wrap: wrap; gap: 0; margin: 0 }
.tufts :global([role="tab"]) { flex: 1; gap: 4px; justify-content: center; padding-inline: 2px; font-size: 0.88rem }

.sheet { display: grid; grid-template-columns: minmax(0, 1fr); gap: 10px }

.heading { position: relative; display: flex; align-items: center; justify-content: space-between; gap: 8px; min-height: 24px }
.switch { flex: none; display: flex; align-items: center; gap: 6px; font-weight: 700 }

svg { display: block; width: 100%; cursor: crosshair; touch-action: var(--patch-gestures); user-select: none }
svg:focus:not(:focus-visible) { outline: none }

/* Room is kept for two lines, so that the brushes don't move as the words change. */
.legend { min-height: 2.6em; color: #5d4f78; font-size: 0.82rem; line-height: 1.3 }

/* It's as tall with no words as with two lines and a button, so that nothing moves under the brush. */
.tally { display: flex; align-items: center; gap: 8px; min-height: 2.6em; font-size: 0.88rem; line-height: 1.25 }
.tally p { flex: 1; font-weight: 700 }
.tally .small { flex: none; min-height: 0; height: 2.4em; border: 2px solid var(--ink); background: white }

.brushes { display: flex; flex-wrap: wrap; gap: 6px }
.brushes button { flex: auto; gap: 6px; padding-inline: 6px; border: 2px solid #e3cfa9; background: white }
.brushes [aria-pressed="true"] { border-color: var(--ink); background: var(--gold); color: var(--ink) }

.swatch {
  display: grid;
  place-items: center;
  width: 1.5rem;
  height: 1.6875rem;
  clip-path: polygon(50% 0, 100% 25%, 100% 75%, 50% 100%, 0 75%, 0 25%);
  background: #e9d8b6;
  font-size: 0.72rem;
  font-weight: 700;
}

.swatch.ticklish { background: var(--tuft) }
.swatch.calming { background: #8a97ab }

.taste { position: relative }
.taste label { gap: 4px }

.taste .doubt {
  position: absolute;
  inset: 1.5rem 34px 0 auto;
  align-content: center;
  color: var(--doubt);
  font-size: 1.15rem;
  font-weight: 700;
  pointer-events: none;
}

.dot.done { position: relative; background: var(--ink) }
.dot.done::after { content: "✓" / ""; position: absolute; inset: -2px; color: var(--tuft); font-size: 11px; line-height: 14px }

.confirmed { padding: 10px 14px; border-radius: 14px; background: #e2f5d3; line-height: 1.35 }

@media (max-height: 860px) {
  .sheet { gap: 6px }
}

/* On narrow paper the controls have smaller type, and the words that change take a third line. */
@container (width < 20rem) {
  .tufts :global([role="tab"]) { gap: 2px; padding-inline: 1px; font-size: 0.78rem }
  .brushes button { gap: 3px; padding-inline: 3px; font-size: 0.82rem }
  .taste select { font-size: 0.82rem }
  .legend, .tally { min-height: 3.9em }
}
