.sum > * { padding: 0.5rem 0.75rem; background: var(--muted); color: inherit; font: inherit }
.sum th { text-align: start }
.sum td { text-align: end; font-variant-numeric: tabular-nums }
.sum:last-child > * { border-top: 3px double var(--foreground); font-weight: 700 }
