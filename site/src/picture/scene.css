.scene { display: block; width: 100%; user-select: none }
.dusk { fill: #2c2560 }
.night { --pane: #ffdf7e }
