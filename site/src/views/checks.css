.checks {
  flex: none;
  max-height: 45%;
  padding: 0.75rem;
  overflow: auto;
  border-top: 1px solid var(--border);
}

.checks :global(svg) { flex: none; width: 1rem; height: 1rem }

.all-clear {
  display: flex;
  gap: 0.4rem;
  align-items: center;
  margin: 0;
  color: light-dark(#256b35, var(--carry));
  font-size: 0.8125rem;
  font-weight: 600;
}

ul { display: grid; gap: 0.5rem; margin: 0; padding: 0; list-style: none }

li {
  padding: 0.55rem 0.65rem;
  border-radius: 0.5rem;
  background: color-mix(in srgb, var(--trouble) 9%, var(--paper));
}

h3 {
  display: flex;
  gap: 0.4rem;
  align-items: center;
  margin: 0;
  color: var(--trouble);
  font: 600 0.875rem var(--font-sans);
}

li p { margin: 0.25rem 0 0; font: 0.95rem/1.35 var(--font-heading) }

@media (max-width: 1020px) {
  .checks { order: -1; max-height: none; padding-block: 0.25rem 0; border: 0 }
}
