.heart, .promise { fill: #cf3f5b; stroke: #fff; stroke-width: 2; stroke-linejoin: round }
.heart { scale: 1.25 }
.lantern { fill: #ffb347; stroke: #ffe9a880; stroke-width: 8; stroke-linejoin: round; paint-order: stroke }

@media (prefers-reduced-motion: no-preference) {
  .heart { animation: pop 0.2s ease-out }
  .lantern { animation: rise 12s linear infinite }
}

@keyframes pop { from { scale: 0.3 } }
@keyframes rise {
  from { translate: 0 150px; opacity: 0 }
  20%, 80% { opacity: 1 }
  to { translate: 20px -60px; opacity: 0 }
}
