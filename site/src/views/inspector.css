aside {
  grid-area: inspector;
  display: grid;
  grid-template-columns: minmax(0, 1fr);
  gap: 0.8rem;
  align-content: start;
  padding: 1rem;
  overflow: auto;
  border-inline-start: 1px solid var(--border);
}

h2 { display: flex; gap: 0.5rem; align-items: center; margin: 0; font-size: 1.35rem; overflow-wrap: anywhere }
h2 :global(svg) { flex: none; width: 1.5rem; height: 1.5rem; color: var(--primary-text) }
