form { gap: 0.9rem }
h2, h3, p { margin: 0 }
small { display: block; font-weight: 400; color: var(--muted-foreground) }

.contest { display: grid; gap: 0.6rem; padding-top: 0.9rem; border-top: 1px solid var(--border) }
.contest > :global(fieldset > legend) { font-weight: 600; overflow-wrap: anywhere }
.running { color: var(--muted-foreground); text-align: end }
.over { color: var(--pencil); font-weight: 600 }

.batch { display: grid; gap: 0.5rem; padding: 0.75rem; border-radius: var(--radius); background: var(--muted) }
.batch .row { flex-wrap: nowrap; justify-content: space-between }
.add-batch button { height: auto; min-height: 1.75rem; white-space: normal }
.add-batch, .withdraw { display: grid; gap: 0.3rem; justify-items: start }
