.moves {
  display: flex;
  flex-wrap: wrap;
  gap: 0 0.1rem;
  align-items: center;
  min-height: 2.5rem;
  padding: 0.2rem 0.75rem 0.2rem 1.5rem;
  border-bottom: 1px solid var(--border);
  outline: 0;
  background: var(--panel);
}

p {
  flex: 1 1 12rem;
  margin: 0;
  color: var(--muted-foreground);
  font-size: 0.8125rem;
  overflow-wrap: anywhere;
}

b { color: var(--foreground) }

@media (hover: none), (max-width: 620px) { .drag-hint { display: none } }

/* The words are still there for a screen reader. */
@media (max-width: 620px), (1020px < width < 1240px) {
  .moves { padding-inline: 1rem 0.25rem }
  .word { position: absolute; clip-path: inset(50%); inset-inline-start: 0 }
}
