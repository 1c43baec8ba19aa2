.scene { display: block; width: 100%; user-select: none }
.dusk { fill: #2c2560 }
.night { --pane: #ffdf7e }

/* The scenery dims behind a plan, so that the chalk stands out. */
.slate { fill: #1d2b2e; opacity: 0.5 }
