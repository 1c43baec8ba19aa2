.portrait {
  flex: none;
  width: var(--portrait, 2.25rem);
  height: var(--portrait, 2.25rem);
  border-radius: 50%;
  background: color-mix(in oklab, var(--coat) 30%, #fff);
}

.coat, .face, .white, .silver, .yellow, .brown { stroke: #3b2c20; stroke-width: 0.8; stroke-linejoin: round }
.coat { fill: var(--coat) }
.face-0 { fill: #eab68c }
.face-1 { fill: #f7d6b8 }
.face-2 { fill: #b97f55 }
.white { fill: #fff }
.silver { fill: #d3d7de }
.yellow { fill: #f2c544 }
.brown { fill: #6a3f22 }

.legs, .stick, .eyes { fill: none; stroke: #3b2c20; stroke-width: 1.7; stroke-linecap: round; stroke-linejoin: round }
.legs { stroke-width: 2.8 }
