.calendar { display: flex; flex-direction: column; min-height: 0; overflow: hidden; border: 1px solid var(--rule); border-radius: 14px; background: var(--sheet) }
.calendar.sketching { border: 1px dashed var(--ink) }
.rows { overflow-y: auto; scrollbar-width: thin }
.pinned { position: sticky; top: 0; z-index: 1; background: var(--sheet); border-bottom: 1px solid var(--rule) }
h2 { margin: 0.7rem 0.75rem 0.45rem; font: 700 1.2rem var(--font-heading) }
h3 { margin: 0.65rem 0.75rem 0.25rem; font: 600 0.7rem var(--font-sans); letter-spacing: 0.07em; text-transform: uppercase; color: var(--muted-foreground) }
ul { margin: 0; padding: 0; list-style: none }
li { margin: 0 }
li:hover, li.open { background: #fbf2dc }

.pair { display: block; width: 100%; padding: 0.35rem 0.75rem 0.5rem; outline-offset: -2px }
.summary { display: flex; align-items: center; gap: 0.4rem; margin-bottom: 0.25rem; white-space: nowrap }
.faces { --portrait: 1.5rem; display: grid; grid-template-columns: 1.2rem auto }
.names { font-weight: 600 }
.kept { display: block; width: fit-content; margin: -0.15rem 0 0.3rem 3.1rem; padding: 0 0.4rem; border: 1px dashed #1f6f54; border-radius: 5px; color: #1f6f54; font-size: 0.72rem; font-weight: 600; line-height: 1.3 }
.when { margin-left: auto; padding: 0.05rem 0.25rem; border-radius: 5px; font-size: 0.8rem; font-variant-numeric: tabular-nums }
.when.never { color: var(--primary-text); font-weight: 600 }
.when.is-sooner { background: #1f6f54; color: #fff }
.when.is-later { background: #f5d3c6; color: #7d2416 }
.is-sooner::before { content: "← " }
.is-later::after { content: " →" }

.details { display: grid; gap: 0.3rem; padding: 0 0.75rem 0.75rem }
.details button { justify-self: start; margin-top: 0.3rem }
.details p { margin: 0; font-size: 0.85rem; line-height: 1.35 }
small { display: flex; gap: 0.6rem; font-size: 0.72rem }
small span { flex: 1 }
b { font-weight: 400 }
b::before { content: "■ "; color: var(--coat) }
.times { font-size: 0.75rem; color: #b32d49 }
