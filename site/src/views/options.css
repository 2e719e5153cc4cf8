.options { display: flex; flex-wrap: wrap; gap: 0.3rem; outline: 0 }
.options:not(:has(button)) { display: none }

/* A move wraps, so that all of it can be read. */
.options button, .puts :global([role="option"]) {
  max-width: 100%;
  height: auto;
  padding-block: 0.2rem;
  white-space: normal;
  overflow-wrap: anywhere;
}

.puts { display: grid; flex: 1 1 100%; gap: 0.3rem; min-width: 0 }
.puts :global([role="listbox"]) { grid-auto-rows: max-content; max-height: 12.5rem; overflow: auto }
