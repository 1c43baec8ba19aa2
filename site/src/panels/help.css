h2 { font: 700 1.4rem/1.2 var(--font-heading); outline: none }
ul { display: grid; gap: 0.6rem; padding: 0; list-style: none }
