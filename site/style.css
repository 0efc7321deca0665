@import "stet/look";

@palette { color: #8a55e0 }

:root {
  --radius: 12px;
  --font-sans: ui-rounded, "Trebuchet MS", system-ui, sans-serif;
  --font-heading: var(--font-sans);
  --ink: #2a1a45;
  --paper: #fff8ea;
  --gold: #ffd166;
}

body { background: #180f33 }

.page {
  max-width: 1440px;
  margin: 0 auto;
  padding: 0 20px 20px;
  background: none;
}

.lab { display: grid; gap: 10px; align-content: start }

.page > main {
  display: grid;
  grid-template-columns: minmax(0, 1fr) 390px;
  gap: 18px;
  align-items: start;
}

.notebook {
  display: grid;
  gap: 12px;
  padding: 16px 18px 18px;
  border-radius: 22px;
  background: var(--paper);
  color: var(--ink);
}

.notebook :is(h2, h3, p) { margin: 0 }
.notebook h2 { font-size: 1.25rem }

/* A dot in a tuft's color, which comes from --tuft. */
.dot {
  display: inline-block;
  flex: none;
  width: 14px;
  height: 14px;
  border: 2px solid var(--ink);
  border-radius: 50%;
  background: var(--tuft);
}
