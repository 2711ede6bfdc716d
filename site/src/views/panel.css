.panel { display: grid; grid-template-columns: minmax(0, 1fr); gap: 1.25rem; container-type: inline-size }
.panel > :global(*) { margin: 0 }
header { display: block }
h2 { margin: 0; font-size: 1.45rem; outline: none; scroll-margin-block: 6rem 18rem; overflow-wrap: anywhere }
.stakes { margin: 0.35rem 0 0; color: var(--muted-foreground) }

.poll-book { justify-content: space-between }

.counted h3 { margin: 0 0 0.4rem }
.counted dl { display: flex; flex-wrap: wrap; gap: 0.5rem 2rem; margin: 0 }
.counted dd { margin: 0; font: 700 1.15rem var(--font-figures) }
