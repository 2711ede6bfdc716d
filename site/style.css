@import "stet/look";

@palette { color: #24507a; gray: warm }

:root {
  --font-heading: Charter, "Iowan Old Style", Georgia, "Liberation Serif", serif;
  --font-figures: ui-monospace, "Liberation Mono", monospace;
  --radius: 0.4rem;

  /* A clerk's desk has a yellow message pad, a white tally form and a red pencil. */
  --pad: light-dark(#fdf3c4, #3a3420);
  --form: light-dark(#ffffff, #232a33);
  --pencil: light-dark(#b5301f, #ff9282);
  --desk: light-dark(#f7f5f0, #141312);
}

/* The blur keeps one set of figures out of sight while the other is typed. */
dialog::backdrop { backdrop-filter: blur(6px) }
form footer { flex-wrap: wrap }
dialog textarea { max-height: 12rem }
.switcher { max-width: min(16rem, 70vw); text-overflow: ellipsis }

/* The bar has no room for both the page's name and the contest's. */
@media (width < 72rem) {
  header:has(.switcher) .brand span { display: none }
}

@media (48rem < width < 60rem) {
  .switcher { max-width: 12rem }
  header:has(.switcher) nav svg { display: none }
}

.printout > * { margin-block: 0 1.5rem }
.printout > :last-child { margin-bottom: 0 }
.printout + .printout { break-before: page }

.report :is(td, thead *) { white-space: normal }

@media screen {
  body { background: var(--desk) }
  .printout + .printout { padding-top: 2rem; border-top: 1px solid var(--border) }

  .report {
    --row-background: var(--card);
    margin-inline: 0;
    border: 1px solid var(--border);
    border-radius: var(--radius);
    background: var(--card);
    padding: 0.25rem 1rem 1rem;
  }
}

@media print {
  :root { --font-size: 12px }
  .report thead * { overflow-wrap: anywhere }
  .report .badge { height: auto; white-space: normal }
  .screen-only, .toasts { display: none !important }
}

/* With six candidates or more, the county's table is printed sideways so that no column is lost. */
@page wide { size: landscape }
body:has(.report th:nth-child(10)) { page: wide }
