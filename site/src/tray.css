.tray { display: grid; gap: 10px }

.tools { display: grid; grid-template-columns: repeat(4, 1fr); gap: 8px }

.tool {
  height: auto;
  padding: 6px 10px;
  gap: 8px;
  border: 2px solid transparent;
  border-radius: 16px;
  background: #34236b;
  color: #f3ecff;
  font-weight: 700;
  line-height: 1.15;
  white-space: normal;
}

.tool:hover { background: #433086 }
.tool[aria-pressed="true"] { background: var(--gold); color: var(--ink) }
.tool canvas { flex: none; width: 44px; height: 44px }

.readout { display: flex; align-items: center; gap: 12px; min-height: 44px }
.readout p { flex: 1; margin: 0; color: #dcd0f7; line-height: 1.3 }

.count {
  padding: 3px 10px;
  border-radius: 99px;
  background: #34236b;
  font-weight: 700;
  white-space: nowrap;
}

.readout button { background: #34236b; color: #f3ecff }

@media (max-width: 640px) {
  .tray { gap: 4px }
  .tools { gap: 4px }
  .tool { flex-direction: column; justify-content: start; gap: 0; padding: 2px; font-size: 0.7rem }
  .tool canvas { width: 32px; height: 32px }
  .readout { gap: 8px; font-size: 0.78rem }
  .readout p { display: grid; align-items: center; min-height: 3.9em }
}
