.editor {
  display: grid;
  grid-template-columns: minmax(0, 1fr);
  gap: 0.45rem;
  padding-bottom: 0.8rem;
  border-bottom: 1px solid var(--border);
}

.field { display: grid; grid-template-columns: 3.9rem minmax(0, 1fr); align-items: center }
.field > span { color: var(--muted-foreground); font-size: 0.8125rem }
.pair { display: grid; grid-template-columns: 5.5rem minmax(0, 1fr); gap: 0.3rem }
select { width: 100%; min-height: 2rem; padding-block: 0.1rem; text-overflow: ellipsis }
.segmented { display: flex; width: 100% }
.segmented button { flex: 1; padding-inline: 0.3rem }

.traits { display: flex; flex-wrap: wrap; gap: 0.3rem }
.traits button { flex: 1 1 auto; border-radius: 1rem }

.traits [aria-pressed="true"], .place-player [aria-pressed="true"] {
  border-color: transparent;
  background: var(--touch);
  color: #1c1408;
}

.traits button:disabled { opacity: 0.75 }

/* On a narrow screen the route comes first, or it would be out of sight. */
@media (max-width: 1020px) {
  .editor { order: 1; padding-top: 0.8rem; border-top: 1px solid var(--border); border-bottom: 0 }
}

textarea { min-height: 3.4rem; font: 0.975rem/1.35 var(--font-heading) }

.held-back {
  margin: 0;
  color: var(--muted-foreground);
  font-size: 0.8125rem;
  overflow-wrap: anywhere;
}

.place-player { display: flex; gap: 0.25rem; align-items: center }
.place-player button { padding-inline: 0.45rem }

.place-player > span {
  display: flex;
  flex: 1;
  gap: 0.2rem;
  align-items: center;
  font-size: 0.8125rem;
  font-weight: 600;
  white-space: nowrap;
}

.place-player :global(svg) { width: 1.1rem; height: 1.1rem; color: var(--trouble) }
