.story { --portrait: 1.6rem; display: grid; gap: 0.35rem; justify-items: start; padding: 0.75rem 0.85rem; border: 1px solid var(--rule); border-radius: 14px; background: var(--sheet); outline: none }
small { font-size: 0.7rem; font-weight: 600; letter-spacing: 0.07em; text-transform: uppercase; color: var(--muted-foreground) }
h2 { margin: 0; font: 700 1.2rem/1.15 var(--font-heading) }
p { margin: 0; line-height: 1.4 }
.primary { width: 100%; min-height: 2.6rem; margin-top: 0.25rem }
em { display: block; margin-top: 0.35rem; color: var(--muted-foreground) }
