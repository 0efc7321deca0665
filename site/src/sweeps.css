.sweeps { display: grid; gap: 2px; margin-top: 4px }

h3 { font-size: 0.92rem }
p { color: #5d4f78; font-size: 0.82rem }

/* Its height doesn't follow the list's, so that a new sweep can't move the page during a drag. */
.scroller { height: clamp(84px, 100dvh - 690px, 200px); overflow-y: auto }

ul { display: grid; gap: 3px; margin: 0; padding: 0; list-style: none }
li { margin: 0 }

li > :global(button) {
  justify-content: space-between;
  width: 100%;
  height: auto;
  min-height: 26px;
  padding: 2px 8px;
  border: 2px solid #e3cfa9;
  border-radius: 9px;
  outline-offset: -2px;
  background: white;
  font-size: 0.82rem;
  line-height: 1.2;
  text-align: start;
  white-space: normal;
}

li > :global([aria-current="true"]) { border-color: var(--ink); background: var(--gold) }

.marks { flex: none; font-weight: 700 }

@media (max-width: 1000px) {
  .scroller { height: auto; max-height: 240px }
  li > :global(button) { min-height: 40px }
}
