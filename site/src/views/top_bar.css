.top {
  grid-area: top;
  display: flex;
  gap: 0.5rem;
  align-items: center;
  padding: 0.45rem 1rem;
  border-bottom: 1px solid var(--border);
}

h1 {
  display: flex;
  flex: none;
  gap: 0.5rem;
  align-items: center;
  width: calc(var(--sidebar) - 0.7rem);
  margin: 0;
  font-size: 1.2rem;
}

h1 :global(svg) { color: var(--primary-text) }

input {
  flex: 1;
  min-width: 0;
  border-color: transparent;
  background: none;
  box-shadow: none;
  font: italic 1.15rem var(--font-heading);
}

input:hover, input:focus { background: var(--paper) }

.tools { display: flex; gap: 0.15rem; align-items: center }

@media (max-width: 1020px) {
  .top { gap: 0.1rem; padding-inline: 0.5rem }
  h1 { width: auto; font-size: 0; gap: 0 }
  h1 :global(svg) { width: 1.3rem; height: 1.3rem }
  input { padding-inline: 0.3rem; font-size: 1rem; text-overflow: ellipsis }
  .tools { gap: 0 }
}

@media (max-width: 520px) { .menu-name { display: none } }
