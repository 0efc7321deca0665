.help { width: min(40rem, 100% - 24px); background: var(--paper); color: var(--ink); line-height: 1.4 }

h2, h3, p, ol, dl { margin: 0 0 10px }
h2:focus { outline: none }
ol { display: grid; gap: 6px; padding-left: 1.3em }
li { margin: 0 }

dl { display: grid; grid-template-columns: minmax(6em, 1fr) 3fr; gap: 6px 14px }
dt { color: inherit; font-weight: 700 }
dd { margin: 0 }

.go { width: 100% }
