main {
  display: grid;
  /* The picture is as large as the window's height allows. */
  grid-template-columns: 16.5rem minmax(0, calc((100dvh - 9.25rem) * 920 / 830)) minmax(21rem, 23rem);
  justify-content: center;
  gap: 1rem;
  height: 100dvh;
  padding: 1rem;
  background: var(--paper);
  color: var(--ink);
}

.rest { flex: 1 0 auto }
.left, .middle, .right, .rest { display: flex; flex-direction: column; gap: 0.75rem; min-width: 0; min-height: 0 }
.stage { position: relative; flex: none; overflow: hidden; border-radius: 14px; box-shadow: 0 2px 10px #5f3d2230 }

h1 { margin: 0; font: 700 2.1rem/1 var(--font-heading) }
h1 span { display: block; font-size: 1.5rem; font-style: italic; font-weight: 400; color: var(--primary-text) }
header p { margin: 0.4rem 0 0; line-height: 1.3; color: var(--muted-foreground) }

.left { overflow-y: auto; scrollbar-width: thin }

/* Without room for three columns, the page scrolls and the story joins the calendar's side. */
@media (width < 74rem) or (height < 36rem) {
  main {
    grid-template:
      "middle title" auto
      "middle story" auto
      "middle right" auto
      "middle rest" 1fr / minmax(0, max(26rem, calc((100dvh - 9.25rem) * 920 / 830))) 22rem;
    height: auto;
    min-height: 100dvh;
  }

  .left { display: contents }
  header { grid-area: title }
  .story-area { grid-area: story }
  .middle { grid-area: middle; align-self: start; position: sticky; top: 1rem }
  .right { grid-area: right; max-height: 36rem }
  .rest { grid-area: rest }
}

@media (width < 54rem) {
  main { grid-template: "title" "story" "middle" "right" "rest" 1fr / minmax(0, 1fr); gap: 0.75rem; padding: 0.75rem 0.5rem }
  .middle { position: static }
  h1 { font-size: 1.6rem }
  h1 span { display: inline }
}

/* On a phone the calendar is a screen below the hill, so a chalked hill stays in view above it. */
@media (width < 36rem) and (aspect-ratio < 2 / 3) {
  main { display: flex; flex-direction: column; justify-content: start }
  .middle { display: contents }
  .rest { order: 1 }
  .stage.chalked { position: sticky; top: 0; z-index: 2 }
}
