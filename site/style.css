@import "stet/look";

@palette { color: #8a55e0 }

:root {
  --radius: 12px;
  --font-sans: ui-rounded, "Trebuchet MS", system-ui, sans-serif;
  --font-heading: var(--font-sans);
  --ink: #2a1a45;
  --paper: #fff8ea;
  --gold: #ffd166;
  --doubt: #5b21b6;
}

html, body { background: #180f33 }

.page {
  /* The picture grows with the window, as long as the tools still fit below it. */
  max-width: clamp(1120px, (100dvh - 215px) * var(--picture-width) / var(--picture-height) + 448px, 1720px);
  margin: 0 auto;
  padding: 0 20px 20px;
  background: none;
}

.page > header { display: flex; flex-wrap: wrap; align-items: center; gap: 4px 16px; padding: 8px 0 }
.page h1 { flex: 1; margin: 0; color: var(--gold); font-size: 1.7rem; font-weight: 800; white-space: nowrap }

.settings { display: flex; gap: 4px }
.settings > button { background: #2a1b58; color: #f3ecff }

.lab { container-type: inline-size; display: grid; gap: 10px; align-content: start }

.page > main {
  display: grid;
  /* The notebook widens for large type, as far as the picture can spare the room. */
  grid-template-columns: minmax(0, 1fr) clamp(390px, 22rem, 39vw);
  gap: 18px;
  align-items: start;
}

/* A finger on a patch drags or paints. Zoomed in, patches may fill the screen, so two can leave. */
main { --patch-gestures: none }
main.zoomed { --patch-gestures: pinch-zoom }

.notebook {
  container-type: inline-size;
  display: grid;
  grid-template-columns: minmax(0, 1fr);
  gap: 12px;
  padding: 16px 18px 18px;
  border-radius: 22px;
  background: var(--paper);
  color: var(--ink);
}

.notebook:focus { outline: none }
.notebook :is(h2, h3, p) { margin: 0 }
.notebook h2 { font-size: 1.25rem }

.advice { font-size: 0.92rem; line-height: 1.35 }

.actions { display: flex; flex-wrap: wrap; gap: 8px }
.actions > * { min-height: 46px }
.actions .go { flex: 1 }

/* A dot in a tuft's color, which comes from --tuft. */
.dot {
  display: inline-block;
  flex: none;
  width: 14px;
  height: 14px;
  border: 2px solid var(--ink);
  border-radius: 50%;
  background: var(--tuft);
}

/* The one button that moves the game on. */
.go { min-height: 46px; border: 0; background: var(--ink); color: white; font-size: 1.02rem; font-weight: 700 }
.go:hover:enabled { background: #4a2f7d }

.theater { position: relative }

/* The canvas and each overlay is a picture, so they're sized and cropped alike. The canvas is at the
   foot of the theater, and its size comes from layout.stet, by way of app.stet. */
.picture { width: 100%; margin: 0 }
.overlay { position: absolute; bottom: 0; left: 0; aspect-ratio: var(--picture-width) / var(--picture-height) }

.speech {
  position: absolute;
  top: 3%;
  right: 2.5%;
  left: 31%;
  width: fit-content;
  margin: 0;
  padding: 0.6em 1em;
  border-radius: 18px;
  background: var(--paper);
  color: var(--ink);
  font-size: clamp(0.85rem, 2cqw, 1.2rem);
  font-weight: 700;
  line-height: 1.3;
  pointer-events: none;
}

.speech::before {
  content: "";
  position: absolute;
  bottom: -8px;
  left: -14px;
  width: 40px;
  height: 30px;
  background: inherit;
  clip-path: polygon(40% 0, 100% 70%, 0 100%);
}

/* The notice of a damaged save takes the title's place. There it hides no control, and the map
   doesn't move under the brush when it goes. */
.toasts { --toasts-inset: 20px auto auto 20px; width: auto; max-width: calc(100vw - 660px); padding: 0 }
.page:has(.toast) h1 { opacity: 0 }

.toast {
  gap: 8px;
  margin: 0;
  padding: 4px 6px 4px 10px;
  border-color: var(--gold);
  font-size: min(0.95rem, 3.2vw);
  line-height: 1.2;
}

/* Its own button dismisses it, so it needs no × as well. */
.toast > button[aria-label] { display: none }

@media (max-height: 860px) {
  .notebook { gap: 4px; padding-block: 10px 12px }
}

@media (max-width: 1000px) {
  .page { max-width: 820px }
  .page > main { grid-template-columns: minmax(0, 1fr) }
  .page > header > nav { order: 1; width: 100%; justify-content: center }
  .actions { order: -1 }
  .toasts { --toasts-inset: 3px auto auto 8px; max-width: calc(100vw - 124px) }
  .toast { padding-block: 0 }
  .notebook { width: min(100%, 560px); margin-inline: auto }
}

/* Held sideways, a phone can be filled by the map, so there's room on each side to swipe in. */
@media (min-width: 400px) and (max-width: 1000px) and (orientation: landscape) {
  .notebook { max-width: calc(100vw - 96px) }
}

/* On a phone, the speech moves out of the picture, and the hand is cropped to enlarge the skin. */
@media (max-width: 640px) {
  .page { padding: 0 8px 16px }
  .page > header { gap: 0 8px; padding: 6px 0 }
  .page > main { gap: 8px }
  .page h1 { font-size: clamp(1rem, 5vw, 1.5rem) }
  .lab { gap: 6px }
  .notebook { padding: 12px }
  .theater { margin-inline: -8px; overflow: hidden }
  .picture { width: 122%; max-width: none; margin-left: -2% }

  /* Its height is fixed, so that the arm doesn't move under a finger when the words change. */
  .speech {
    position: relative;
    inset: auto;
    display: grid;
    align-items: center;
    width: auto;
    min-height: 4.8em;
    margin: 0 8px -6px;
    padding: 0.4em 0.8em;
    font-size: min(0.85rem, 3.5vw);
    z-index: 1;
  }

  .speech::before { bottom: -13px; left: 30%; width: 22px; height: 14px; clip-path: polygon(20% 0, 100% 0, 0 100%) }
}
