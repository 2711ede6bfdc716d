.cell { display: grid; gap: 0.1rem; overflow-wrap: break-word }
small { color: var(--muted-foreground); font-weight: 400 }
.reason { white-space: pre-line; overflow-wrap: anywhere }
.change { font-variant-numeric: tabular-nums }

.closing { display: grid; gap: 0.5rem; margin-top: 2rem; break-inside: avoid }
.closing > * { margin: 0 }
.closing dl { display: flex; flex-wrap: wrap; gap: 0.5rem 2.5rem }
.closing dd { margin: 0; font-size: 1.4rem; font-weight: 700 }
.closing .signatures { display: grid; grid-template-columns: 2fr 2fr 1fr; gap: 1.5rem; margin-top: 3rem }
.signatures span { border-top: 1px solid; font-size: 0.8rem }

.history { display: grid; gap: 0.75rem; padding: 1rem 0 0; border-top: 1px solid var(--border) }
.history li { margin: 0; padding-inline-start: 0.75rem; border-inline-start: 2px solid var(--border) }
/* Each change stays on one line if it can, so that a name is never parted from its figures. */
.history small > span { display: inline-block; max-width: 100% }
.history strong { margin-inline-end: 0.3rem; font-weight: 600 }

@media print, (width > 48rem) {
  /* A figure's line stays whole, and a subtotal's long name wraps. */
  .change { width: max-content; max-width: 19em }
}
