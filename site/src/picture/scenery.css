.sun { fill: #ffe08a; stroke: #fff3c866; stroke-width: 18; paint-order: stroke }
.night-sky { fill: #fff6d8 }
.cloud { fill: #fff; opacity: 0.8 }
.far-hills { fill: #b4cbc9 }
.terrace-wall { fill: none; stroke: #d9cfa6; stroke-width: 5; stroke-dasharray: 11 2 7 2 15 2; opacity: 0.45 }
.vines { fill: none; stroke: #4d7246; stroke-width: 7; stroke-linecap: round; stroke-dasharray: 0 13 0 13 0 13 0 70; opacity: 0.25 }
.cypress { fill: #3f6648 }
.tree path { fill: none; stroke: #75583c; stroke-width: 3.5; stroke-linecap: round }
.tree circle { fill: #557f4d }
.tree .sunlit { fill: #689357 }
.tree .fruit { stroke: #f3cf4e; stroke-width: 4.5 }
.quay { fill: #c4ae8a }
.quay-joints { stroke: #a8916d; stroke-width: 11; stroke-dasharray: 1.5 33 }
.wave { fill: #4f9fb4 }
.wave.near { fill: #3c88a2 }
.sail { fill: #fffaf0 }
.hull { fill: #c5523a; stroke: #fffaf0; stroke-width: 1.5 }

@media (prefers-reduced-motion: no-preference) {
  .cloud { animation: drift 30s ease-in-out infinite alternate }
  .wave { animation: drift 7s ease-in-out infinite alternate }
  .wave.near { animation-direction: alternate-reverse }
  .boat { animation: rock 3s ease-in-out infinite alternate }
}

@keyframes drift { to { translate: 40px 0 } }
@keyframes rock { from { rotate: -2deg } to { rotate: 3deg } }
