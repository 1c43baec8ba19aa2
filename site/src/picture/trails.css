.trail { fill: none; stroke-linecap: round; stroke-linejoin: round; transition: opacity 0.2s }
.trail.faint { opacity: 0.18 }
.edging { stroke: #fffaee; stroke-width: 4 }
.thread { stroke: var(--coat); stroke-width: 2.4 }
