.group { display: grid; gap: 0.4rem; --edge: var(--border) }
.group-decisive { --edge: var(--pencil) }
.group-contributing { --edge: #d9942b }
.group-done { --edge: #4c9a68 }

h2 {
  margin: 0;
  font: 600 0.72rem var(--font-sans);
  letter-spacing: 0.06em;
  text-transform: uppercase;
  color: var(--muted-foreground);
}

.group-decisive h2 { color: var(--pencil); font-weight: 700 }
ul { display: grid; gap: 0.3rem; margin: 0; padding: 0 }

li {
  display: flex;
  flex-wrap: wrap;
  gap: 0.1rem 1rem;
  margin: 0;
  padding: 0.45rem 0.75rem;
  border: 1px solid var(--border);
  border-inline-start: 4px solid var(--edge);
  border-radius: var(--radius);
  background: var(--card);
  overflow-wrap: anywhere;
}

li strong { min-width: min(12rem, 100%) }
