.checks { margin: 0; padding: 0; list-style: none }

li {
  display: grid;
  grid-template-columns: 1.1rem 10.5rem 6rem minmax(0, 1fr);
  gap: 0.1rem 0.6rem;
  margin: 0;
  padding: 0.4rem 0.6rem;
  border-top: 1px solid var(--border);
}

li :global(svg) { margin-top: 0.15rem; color: var(--mark) }
.outcome { color: var(--mark); font-weight: 600 }
.check-fits, .check-exceeded { --mark: var(--pencil); background: color-mix(in srgb, var(--pencil) 6%, transparent) }
.check-possible, .check-unexplained, .check-unknown { --mark: light-dark(#8a5a00, #f0bd5e) }
.check-within { --mark: light-dark(#23703f, #7fd19b) }
.check-no_sign, .check-no_sign * { color: var(--muted-foreground); font-weight: 400 }

@container (width < 38rem) {
  li { grid-template-columns: 1.1rem 1fr auto }
  .detail { grid-column: 2 / -1 }
}
