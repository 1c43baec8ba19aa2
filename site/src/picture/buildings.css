.home { --wall: color-mix(in oklab, var(--coat) 42%, #fff6e2); --trim: var(--coat); --roof: #bd5b3c }
.home.vacant { --wall: #d9d3c0; --trim: #aaa590; --roof: #b39a84; --pane: #9b9682 }
.errand { --wall: #fffaee; --trim: #48806a; --roof: #5a7891 }
.at-cafe { --trim: #b8483d }
.at-chapel { --roof: #2f6fb0 }

.wall { fill: var(--wall); transition: fill 1s }
.shade { fill: #4a2f1c; opacity: 0.13 }
.roof { fill: var(--roof); stroke: var(--roof); stroke-width: 2; stroke-linejoin: round }
.shutters, .awning { fill: var(--trim) }
.awning.pale { fill: #f3e4c4 }
.pane { fill: var(--pane, #3d4658); transition: fill 1s }
.door { fill: #8d6b4b }
.bell { fill: #d9a231 }
.dial, .cross { fill: none; stroke: #54412f; stroke-width: 1.8 }
.sails { fill: #fdf1d6; stroke: #75583c; stroke-width: 1.6 }
text { font: 700 13px var(--font-heading); fill: #3b2c20; text-anchor: middle }
.vacant text { font-weight: 400; font-style: italic }

@media (prefers-reduced-motion: no-preference) {
  .sails { animation: turn 24s linear infinite }
}

@keyframes turn { to { rotate: 360deg } }
