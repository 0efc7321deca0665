.awards {
  display: grid;
  grid-template-columns: repeat(3, 1fr);
  margin: 0;
  padding: 4px 6px 10px;
  border-radius: 14px;
  background: var(--ink);
  list-style: none;
}

li { margin: 0; color: #a99cc9; font-size: 0.78rem; line-height: 1.2; text-align: center }
li span { display: block; font-size: 2rem }
.earned { color: var(--gold) }
