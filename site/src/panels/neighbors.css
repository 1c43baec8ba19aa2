h2 { margin: 0 0 0.25rem; font: 700 1.2rem var(--font-heading) }
ul { margin: 0; padding: 0; list-style: none }
.neighbor { --portrait: 2.1rem; display: flex; align-items: center; gap: 0.5rem; margin: 0; padding: 0.3rem 0; border-top: 1px solid var(--rule); line-height: 1.25; outline-offset: -2px }
.neighbor div { flex: 1 }
p { display: flex; align-items: baseline; gap: 0.4rem; margin: 0; white-space: nowrap }
small { display: block; font-size: 0.75rem; color: var(--muted-foreground) }
.blocked { color: var(--primary-text); font-weight: 600 }
.length { margin-left: auto; padding: 0 0.2rem; border-radius: 4px; font-size: 0.8rem; font-variant-numeric: tabular-nums }
mark { background: var(--ink); color: var(--sheet) }
