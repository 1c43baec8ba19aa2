.targets { --knob: #1f6f54; outline: none }
.targets.taking-down { --knob: #b8382b }
.target { cursor: pointer; outline: none }
.target.too-dear { --knob: #8b8577; cursor: not-allowed }
.sketch { opacity: 0.42; transition: opacity 0.12s }
.reach { fill: transparent }
.knob { fill: var(--knob); stroke: #fff; stroke-width: 2; transition: scale 0.12s }
path { stroke: #fff; stroke-width: 2.2; stroke-linecap: round }
.target:is(:hover, :focus-visible) .sketch { opacity: 1; filter: drop-shadow(0 0 4px #fff) }
.target:is(:hover, :focus-visible) .knob { scale: 1.35 }

/* The picture is small on a phone, and a finger needs more to aim at. */
@media (width < 36rem) {
  .knob, path, .targets:not(.taking-down) .reach { scale: 1.6 }
}
