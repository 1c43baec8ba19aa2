.greetings { position: absolute; inset: auto 0.5rem 0.4rem; display: grid; gap: 0.25rem; justify-items: center; pointer-events: none; outline: none }
.greeting { display: flex; align-items: center; gap: 0.7rem; width: min(100%, 38rem); padding: 0.25rem 0.4rem; border-radius: 2rem; background: var(--sheet); box-shadow: 0 2px 10px #0004 }
p { flex: 1; margin: 0; line-height: 1.2; text-align: center }
strong { display: block; font-size: 0.72rem; color: var(--primary-text) }
q { font: italic 1rem/1.1 var(--font-heading) }
button { flex: none; border-radius: 2rem; pointer-events: auto }

/* A small picture has no room for a caption, so that goes below it. */
@media (width < 36rem) {
  .greetings { position: static; gap: 0; justify-items: stretch }
  .greeting { gap: 0.4rem; border-radius: 0; box-shadow: none }
}
