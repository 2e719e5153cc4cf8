aside {
  grid-area: inspector;
  display: grid;
  grid-template-columns: minmax(0, 1fr);
  gap: 0.7rem;
  align-content: start;
  padding: 0.65rem 1rem 1rem;
  outline: 0;
  overflow: auto;
  border-inline-start: 1px solid var(--border);
}

header { display: flex; gap: 0.3rem; align-items: center; min-height: 2.4rem }
header > :global(svg) { flex: none; width: 1.5rem; height: 1.5rem; color: var(--primary-text) }

h2, input {
  flex: 1;
  min-width: 0;
  margin: 0;
  padding: 0.1rem 0.35rem;
  font: 600 1.35rem var(--font-heading);
}

input {
  border-color: transparent;
  border-bottom: 1px dashed var(--input);
  border-radius: 0.3rem 0.3rem 0 0;
  background: none;
  box-shadow: none;
}

input:hover, input:focus { background: var(--paper) }
p { margin: 0 }
.hint { margin-top: -0.5rem; color: var(--muted-foreground); font-size: 0.8125rem }
