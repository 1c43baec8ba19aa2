main {
  display: grid;
  /* The picture is as large as the window's height allows. */
  grid-template-columns: 16.5rem minmax(0, calc((100dvh - 9.25rem) * 920 / 830)) minmax(21rem, 23rem);
  justify-content: center;
  gap: 1rem;
  height: 100dvh;
  padding: 1rem;
  background: var(--paper);
  color: var(--ink);
}

.left, .middle, .right { display: flex; flex-direction: column; gap: 0.75rem; min-width: 0; min-height: 0 }
.stage { position: relative; flex: none; overflow: hidden; border-radius: 14px; box-shadow: 0 2px 10px #5f3d2230 }

h1 { margin: 0; font: 700 2.1rem/1 var(--font-heading) }
h1 span { display: block; font-size: 1.5rem; font-style: italic; font-weight: 400; color: var(--primary-text) }
