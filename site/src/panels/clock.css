.clock { display: grid; grid-template-columns: 1fr auto auto; gap: 0.5rem; align-items: center }
p { margin: 0; display: flex; flex-wrap: wrap; gap: 0 0.5rem; align-items: baseline }
strong { font: 700 1.5rem/1.1 var(--font-heading) }
span { color: var(--muted-foreground); font-variant-numeric: tabular-nums }
.play { width: 5.75rem }
.skip { grid-column: 1 / -1 }
