nav { display: flex; gap: 4px }

button {
  display: grid;
  justify-items: center;
  gap: 0;
  width: 66px;
  padding: 2px 0;
  border-radius: 14px;
  color: #dcd0f7;
}

button:hover { background: #2a1b58 }
button[aria-current="true"] { background: #433086; color: white }

canvas { width: 38px; height: 38px }
.caption { font-size: 0.72rem; font-weight: 700; line-height: 1.2 }
.stars { height: 12px; color: var(--gold); font-size: 11px; line-height: 12px }

@media (max-width: 640px) {
  nav { gap: 0 }
  button { flex: 1; width: auto; min-width: 0 }
  canvas { width: 32px; height: 32px }
  .caption { font-size: 0.62rem }
}
