.toolbox { container-type: inline-size }
.tools { display: flex; gap: 0.375rem }
button { flex: 1 1 auto; gap: 0.45rem; min-width: 0; height: 3.25rem; padding: 0 0.4rem; white-space: nowrap }
button span { text-align: start; line-height: 1.15 }
small { display: block; font-size: 0.72rem; font-weight: 400; color: inherit; opacity: 0.85 }
.glyph { flex: none; width: 1.4rem; height: 1.4rem; fill: none; stroke: currentColor; stroke-width: 1.8; stroke-linecap: round; stroke-linejoin: round }
.stones { align-self: center; width: 3rem; margin: 0; font-size: 0.78rem; text-align: center }
.stones strong { display: block; font: 700 1.7rem/1 var(--font-heading) }
.tip { min-height: 2.7em; margin: 0.5rem 0 0; line-height: 1.35; text-align: center }

@container (width < 37rem) {
  .tools { gap: 0.25rem }
  button { flex-direction: column; gap: 0.15rem; height: 4rem; padding: 0 0.15rem; font-size: 0.75rem }
  button span { text-align: center }
  small { font-size: 0.65rem }
  .stones { width: 2.4rem }
}
