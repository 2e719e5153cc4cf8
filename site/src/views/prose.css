.mention {
  color: inherit;
  text-decoration: underline dotted color-mix(in srgb, var(--primary-text) 70%, transparent);
  text-underline-offset: 0.22em;
  overflow-wrap: anywhere;
}

.mention:hover { color: var(--primary-text); text-decoration-style: solid }
