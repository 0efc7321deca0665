@import "stet/look";

@palette { color: #8a55e0 }

:root {
  --radius: 12px;
  --font-sans: ui-rounded, "Trebuchet MS", system-ui, sans-serif;
  --font-heading: var(--font-sans);
  --ink: #2a1a45;
  --paper: #fff8ea;
  --gold: #ffd166;
}

body { background: #180f33 }

.page {
  max-width: 1440px;
  margin: 0 auto;
  padding: 0 20px 20px;
  background: none;
}

.lab { display: grid; gap: 10px; align-content: start }
