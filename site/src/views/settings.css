.settings { display: grid; grid-template-columns: repeat(auto-fit, minmax(min(26rem, 100%), 1fr)); gap: 1.25rem }
.card { align-content: start }
h2, p { margin: 0 }
form { display: grid; grid-template-columns: minmax(0, 1fr) auto; gap: 0.5rem; max-width: none }
form > * { margin: 0 }
form label { grid-column: 1 }
form button { align-self: end }

.precincts { display: flex; flex-wrap: wrap; gap: 0.4rem; max-height: 14rem; margin: 0; padding: 0; overflow-y: auto }
.precincts li { display: flex; gap: 0.5rem; margin: 0; padding: 0.2rem 0.6rem; border-radius: var(--radius); background: var(--muted) }
