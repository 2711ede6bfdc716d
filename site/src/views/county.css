.sum > * { border-bottom: 0; box-shadow: none; color: var(--muted-foreground); font: inherit }
:global(tr:not(.sum)) + .sum > * { border-top: 1px solid var(--foreground) }
.sum th { text-align: start }
.sum td { text-align: end; font-variant-numeric: tabular-nums }
.sum:last-child > * { border-top: 3px double var(--foreground); color: inherit; font-weight: 700 }
