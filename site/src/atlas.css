.atlas { display: grid; gap: 8px; margin: 0; padding: 0; list-style: none }

li { display: grid; grid-template-columns: 132px minmax(0, 1fr); gap: 10px; align-items: center; margin: 0 }
li + li { padding-top: 8px; border-top: 1px solid #eadcbd }

svg { display: block; width: 100% }
h3 { display: flex; flex-wrap: wrap; align-items: center; gap: 0 8px; font-size: 1rem }
p { min-height: 1.3em; font-size: 0.8rem; line-height: 1.3 }
.rule { color: #5d4f78 }

.goal { padding: 1px 9px; border: 2px solid #d9c9a5; border-radius: 99px; font-size: 0.78rem }
.goal.up { border-color: var(--ink); background: var(--tuft) }

.verdict { margin-left: auto; color: #c2203f }
.verdict.right { color: #2c7a1f }

@container (width < 20rem) {
  li { grid-template-columns: 96px minmax(0, 1fr) }
}
