@import "stet/look";

@palette { color: #b5502f; gray: warm }

:root {
  --font-heading: "Iowan Old Style", "Palatino Linotype", Palatino, Georgia, "Liberation Serif", serif;
  --radius: 10px;
  --paper: #f7efdf;
  --sheet: #fffbf2;
  --rule: #e2d5ba;
  --ink: #3b2c20;
}

body { background: var(--paper); color: var(--ink) }

/* Each resident has a color, which their coat, their house and their route all share. */
.who-baker { --coat: #dd8420 }
.who-widow { --coat: #6b4a94 }
.who-fisherman { --coat: #12878a }
.who-painter { --coat: #d1548e }
.who-schoolgirl { --coat: #d63a2e }
.who-postwoman { --coat: #3b82dd }
.who-captain { --coat: #263a5e }

button:not(.primary, .plain, .ghost, .link, .danger) { background: var(--sheet); border: 1px solid var(--rule) }
button:not(.primary, .plain, .ghost, .link, .danger, :disabled):hover { border-color: var(--ink) }
button:not(.plain)[aria-pressed="true"] { background: var(--ink); border-color: var(--ink); color: var(--sheet) }

/* The zoom buttons go in the sky, where they cover nothing that can be built on. */
.stage .zoomable-buttons { inset: 0.4rem 0.4rem auto auto }

/* The hill doesn't glide while the keyboard is on a + or ×, so Enter never builds out of sight. */
.stage .zoomable-picture:has(.target:focus-visible) { transition: none }

/* Nothing is scrolled to behind the chalked hill, which app.css pins to the top of a phone. */
@media (width < 36rem) and (aspect-ratio < 2 / 3) {
  :root:has(.chalked) { scroll-padding-top: calc((100vw - 1rem) * 830 / 920) }
}
