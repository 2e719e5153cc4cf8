.top { grid-area: top; display: flex; gap: 0.5rem; align-items: center; padding: 0.45rem 1rem; border-bottom: 1px solid var(--border) }

h1 { display: flex; flex: none; gap: 0.5rem; align-items: center; width: calc(var(--sidebar) - 0.7rem); margin: 0; font-size: 1.2rem }
h1 :global(svg) { color: var(--primary-text) }

input { flex: 1; min-width: 0; border-color: transparent; background: none; box-shadow: none; font: italic 1.15rem var(--font-heading) }
input:hover, input:focus { background: var(--paper) }

.tools { display: flex; gap: 0.15rem; align-items: center }
