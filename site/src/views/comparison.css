/* The threads line up with the rows because both are sized from these two heights. */
.comparison {
  --head: 2.75rem;
  --row: 2.25rem;
  display: grid;
  grid-template-columns: minmax(0, 1fr) clamp(1.5rem, 16cqw - 2rem, 9rem) minmax(0, 1fr);
}

.paper { border-radius: 2px; box-shadow: 0 0 0 1px var(--border), 0 3px 8px #0002 }
.paper-phoned { background: var(--pad) }
.paper-tally { background: var(--form) }

.paper header, .paper dl div {
  display: flex;
  align-items: center;
  gap: 0.5rem;
  padding-inline: clamp(0.4rem, 2cqw, 0.9rem);
}

.paper header { margin: 0; flex-wrap: nowrap; height: var(--head); border-bottom: 3px double color-mix(in srgb, currentcolor 40%, transparent) }
.paper h3 { flex: 1; margin: 0; font-size: 1.05rem; white-space: nowrap }
.paper p { margin: 0; padding: 3rem 1rem; text-align: center }
.paper .ghost { color: var(--primary-text); text-decoration: underline }
dl { display: block; margin: 0 }
dl div { height: var(--row); border-bottom: 1px solid color-mix(in srgb, var(--primary) 20%, transparent) }
dt { flex: 1; overflow: hidden; text-overflow: ellipsis; white-space: nowrap; color: inherit; font-size: inherit }
dd { margin: 0; font: 1.15rem var(--font-figures); white-space: nowrap }
mark { padding: 0; border-radius: 0; border-bottom: 2px solid; background: none; color: var(--pencil); font-weight: 700 }
dl .sum { border-bottom: 0 }
.sum * { font-weight: 700 }
.over { color: var(--pencil) }

.threads { width: 100%; height: calc(var(--rows) * var(--row)); margin-top: var(--head) }
path { fill: none; stroke: var(--pencil); stroke-width: 2; vector-effect: non-scaling-stroke }
.thread-same { stroke: var(--border) }
.thread-changed { stroke-dasharray: 5 4 }

@container (width < 30rem) {
  .paper header > :global(svg) { display: none }
  .paper h3, dd { font-size: 0.95rem }
  .paper header { gap: 0 }
  .paper button { padding-inline: 0.25rem; font-size: 0.75rem }
  dt { font-size: 0.8rem }
}
