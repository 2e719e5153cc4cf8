.narration {
  display: grid;
  grid-template-columns: minmax(0, 7fr) minmax(0, 5fr);
  gap: 1.5rem;
  padding: 1.1rem 1.5rem 1.25rem;
}

.description { font: 1.0625rem/1.5 var(--font-heading); overflow-wrap: anywhere }
.description h2 { margin: 0 0 0.3rem; font-size: 1.5rem }
.description p { margin: 0 0 0.5rem }

.senses { display: grid; gap: 0.8rem; align-content: start }
.sense p { margin: 0.3rem 0 0; font-size: 0.8125rem }

.sense ul {
  display: flex;
  flex-wrap: wrap;
  gap: 0.25rem;
  margin: 0.35rem 0 0;
  padding: 0;
  list-style: none;
}

.sense button {
  display: flex;
  gap: 0.3rem;
  align-items: center;
  padding: 0.1rem 0.55rem 0.1rem 0.4rem;
  border-radius: 1rem;
  background: color-mix(in srgb, var(--tint) 24%, transparent);
  font-size: 0.8125rem;
  overflow-wrap: anywhere;
}

.sense button:hover { background: color-mix(in srgb, var(--tint) 45%, transparent) }
.sense button :global(svg) { flex: none; width: 0.875rem; height: 0.875rem }

@media (max-width: 1180px) {
  .narration { grid-template-columns: minmax(0, 1fr); gap: 0.75rem; padding-inline: 1rem }
}
