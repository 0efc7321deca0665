.gauges {
  container-type: inline-size;
  padding: 0;
  list-style: none;
  pointer-events: none;
  user-select: none;
}

.gauges li {
  position: absolute;
  translate: -50%;
  min-width: 8cqw;
  margin: 0;
  padding: 0 0.15em;
  border: 1px solid var(--ink);
  border-radius: 0.35em;
  background: var(--ink);
  color: white;
  /* The type stops shrinking with the picture, until Gran's five would no longer fit. */
  font-size: max(1.65cqw, min(11.2px, 2.36cqw));
  line-height: 1.1;
  text-align: center;
  white-space: nowrap;
}

.gauges .lit { background: var(--gold); color: var(--ink); font-weight: 700 }

.gauges .lit .reading::before { content: "▲"; margin-right: 0.1em; font-size: 0.75em; line-height: 0 }
