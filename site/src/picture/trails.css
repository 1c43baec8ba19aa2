.trail { fill: none; stroke-linecap: round; stroke-linejoin: round; transition: opacity 0.2s }
.trail.unlit { opacity: 0 }
.edging { stroke: #fffaee; stroke-width: 4 }
.thread { stroke: var(--coat); stroke-width: 2.4 }
