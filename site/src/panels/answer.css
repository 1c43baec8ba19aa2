.mason { margin: 0.2rem 0; scroll-margin: 1.5rem 0 0.5rem; outline: none }
.answer { display: grid; gap: 0.35rem; font-size: 0.85rem; line-height: 1.35 }
.answer.given { margin-top: 0.4rem; padding: 0.55rem 0.65rem; border: 1px solid var(--rule); border-radius: 10px; background: var(--sheet) }
h4 { margin: 0; font: 700 1rem var(--font-heading) }
q { font: italic 1rem/1.2 var(--font-heading) }
p, li { margin: 0 }
.snag, .date-warning { color: #7d2416; font-weight: 600 }
ol { display: grid; gap: 0.2rem; margin: 0; padding: 0; list-style: none }

/* Each job has the same badge as its chalk on the hill. */
li { display: flex; gap: 0.4rem }
li::before { content: "+" / ""; flex: none; width: 1.15rem; height: 1.15rem; border-radius: 50%; background: #1f6f54; color: #fff; font-weight: 700; line-height: 1.15rem; text-align: center }
li.taking-down::before { content: "×" / ""; background: #b8382b }

/* One that's done has no chalk. */
li.done { color: var(--muted-foreground) }
li.done::before { content: "✓" / ""; background: #8b8577 }
strong { margin-left: auto; color: var(--ink) }

.row { --gap: 0.5rem; margin-top: 0.15rem }
