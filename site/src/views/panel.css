.panel { display: grid; grid-template-columns: minmax(0, 1fr); gap: 1.25rem; container-type: inline-size }
.panel > :global(*) { margin: 0 }
header { display: block }
h2 { margin: 0; font-size: 1.45rem; outline: none; scroll-margin-block: 6rem 18rem; overflow-wrap: anywhere }
.stakes { margin: 0.35rem 0 0; color: var(--muted-foreground) }
