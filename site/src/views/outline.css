.outline { display: flex; flex: 1; flex-direction: column; min-height: 12rem }
.outline header { display: flex; gap: 0.3rem; padding: 0.75rem 0.75rem 0.5rem }
.outline header button { flex: 1; gap: 0.2rem; padding-inline: 0.3rem }
.tree { flex: 1; min-height: 0; margin-inline: 0.4rem; border: 0; background: none }

.entry { display: flex; flex: 1; gap: 0.35rem; align-items: center; min-width: 0 }
.entry :global(svg) { flex: none; width: 0.95rem; height: 0.95rem; color: var(--muted-foreground) }
.entry[data-kind="room"] { font: 600 1.05rem var(--font-heading) }

.entry[data-kind="player"], .entry[data-kind="player"] :global(svg) {
  color: var(--trouble);
  font-weight: 600;
}

.name { overflow: hidden; text-overflow: ellipsis; white-space: nowrap }
.name i { color: var(--muted-foreground); font-family: var(--font-heading) }

.tree :global([aria-selected="true"]) {
  background: color-mix(in srgb, var(--touch) 28%, transparent);
}

.flag { display: flex }
.flag :global(svg) { width: 0.75rem; height: 0.75rem }

.swatch {
  flex: none;
  width: 0.6rem;
  height: 0.6rem;
  margin-inline: auto 0.3rem;
  border-radius: 50%;
}

.swatch[data-awareness="in_reach"] { background: var(--touch) }
.swatch[data-awareness="in_sight"] { background: var(--sight) }
.swatch[data-awareness="felt"] { border: 1.5px dashed var(--touch) }

.swatch[data-awareness="unknown"] {
  border: 1px solid color-mix(in srgb, var(--muted-foreground) 50%, transparent);
}

@media (max-width: 1020px) { .outline { min-height: 22rem } }
