.worklist { display: grid; gap: 1rem; align-content: start; overflow-y: auto; padding: 2px }
input { width: 100% }
section { display: grid; gap: 0.3rem; --edge: var(--border) }
.priority-decisive { --edge: var(--pencil) }
.priority-contributing { --edge: #d9942b }
.priority-done { --edge: #4c9a68 }

h2 {
  margin: 0;
  font: 600 0.72rem var(--font-sans);
  letter-spacing: 0.06em;
  text-transform: uppercase;
  color: var(--muted-foreground);
}

button {
  display: grid;
  grid-template-columns: 1fr auto;
  gap: 0 0.5rem;
  margin: 0;
  padding: 0.45rem 0.75rem;
  border: 1px solid var(--border);
  border-inline-start: 4px solid var(--edge);
  border-radius: var(--radius);
  background: var(--card);
  text-align: start;
  overflow-wrap: anywhere;
}

button:hover { background: var(--muted) }
button[aria-current] { box-shadow: 0 0 0 2px var(--primary) }
small { grid-area: 2 / 1 / auto / -1; color: var(--muted-foreground) }
.effect { font-size: 0.85rem }
.priority-decisive :is(h2, .effect) { color: var(--pencil); font-weight: 700 }

@media (width > 56rem) {
  .worklist { position: sticky; top: 4.5rem; max-height: calc(100dvh - 5.5rem) }
}

@media (width <= 56rem) {
  .worklist { max-height: 19rem }
}
