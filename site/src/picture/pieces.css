.stone { fill: #e6dcc6; stroke: #93815f; stroke-width: 1.2; stroke-linejoin: round }
.new .stone { fill: #ffedc2; stroke: #b47a35 }
.corbels { fill: #ab9a78 }
.new .corbels { fill: #cf9f5c }
.wood { fill: #9a6438; stroke: #5f3d22; stroke-width: 1 }
.railing { fill: none; stroke: #5f3d22; stroke-width: 2.2; stroke-linejoin: round }
.porch { fill: #bd5b3c }
.paint { fill: #d08a43; stroke: #5f3d22; stroke-width: 0.8 }
text { font: 600 11px var(--font-sans); fill: #57472f; text-anchor: middle }
