.options { display: flex; flex-wrap: wrap; gap: 0.3rem; outline: 0 }
.options:not(:has(button)) { display: none }
.options button { height: auto; white-space: normal; overflow-wrap: anywhere }

.puts { display: grid; flex: 1 1 100%; gap: 0.3rem; min-width: 0 }
.puts :global([role="listbox"]) { max-height: 12.5rem; overflow: auto; overflow-wrap: anywhere }
