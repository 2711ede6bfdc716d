@import "stet/look";

@palette { color: #24507a; gray: warm }

:root {
  --font-heading: Charter, "Iowan Old Style", Georgia, "Liberation Serif", serif;
  --font-figures: ui-monospace, "Liberation Mono", monospace;
  --radius: 0.4rem;

  /* A clerk's desk has a yellow message pad, a white tally form and a red pencil. */
  --pad: light-dark(#fdf3c4, #3a3420);
  --form: light-dark(#ffffff, #232a33);
  --pencil: light-dark(#b5301f, #ff9282);
  --desk: light-dark(#f7f5f0, #141312);
}

dialog textarea { max-height: 12rem }

@media screen {
  body { background: var(--desk) }

  .report {
    --background: var(--card);
    border: 1px solid var(--border);
    border-radius: var(--radius);
    background: var(--card);
    padding: 0.25rem 1rem 1rem;
  }
}

@media print {
  :root { --font-size: 12px }
  .screen-only, .toasts { display: none !important }
}
