.garlands { transition: opacity 0.3s }
.garlands.faint { opacity: 0.15 }
.rope { fill: none; stroke: #fff6df; stroke-width: 1; opacity: 0.85 }
.washing { fill: color-mix(in oklab, var(--coat) 70%, #fff); stroke: #3b2c2066; stroke-width: 0.7 }
.washing.linen { fill: #fff }
.wicker { fill: #96622f }
.leaves { fill: none; stroke: #2f6538; stroke-width: 4.5; stroke-linecap: round }
circle { fill: #fff3b8; stroke: color-mix(in oklab, var(--coat) 80%, #fff); stroke-width: 2.6 }

@media (prefers-reduced-motion: no-preference) {
  .rope-and-washing, .baskets, .washing { animation: appear 1.2s }
}

@keyframes appear { from { opacity: 0 } }
