.going-up { --chalk: #fff; --wash: #1f6f54; --sign: #1f6f54; --dashes: 7 4 }
.coming-down { --chalk: #ffb4a6; --wash: #e0402e; --sign: #b8382b; --dashes: none }
.chalk .outline :global(:is(path, rect, circle)) { fill: var(--wash); stroke: var(--chalk); stroke-width: 2.5; stroke-dasharray: var(--dashes) }
.chalk .outline :global(.railing) { fill: none }
.chalk .outline :global(.paint) { stroke-width: 1.5 }
.chalk .outline :global(text) { fill: #fff }
.outline { filter: drop-shadow(0 0 5px var(--chalk)) }
.sign > * { fill: var(--sign); stroke: #fff; stroke-width: 2.4; stroke-linecap: round }
.coming-down .sign path { rotate: 45deg }

@media (width < 36rem) {
  .sign > * { scale: 1.6 }
}
