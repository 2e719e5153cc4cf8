.outline { display: flex; flex: 1; flex-direction: column; min-height: 12rem }
.outline header { display: flex; gap: 0.3rem; padding: 0.75rem 0.75rem 0.5rem }
.outline header button { flex: 1; gap: 0.2rem; padding-inline: 0.3rem }

/* Every row is as wide as the widest, so that it can be picked or dropped on at any scroll. Without
   the gutter, 100cqw would include a scrollbar. */
.tree {
  container-type: inline-size;
  display: grid;
  flex: 1;
  grid: auto-flow max-content / minmax(max-content, 1fr);
  min-height: 0;
  margin-inline: 0.4rem 0.1rem;
  border: 0;
  background: none;
  scrollbar-gutter: stable;
  scrollbar-width: thin;
}

/* The tree gives each row its --depth, but stops indenting at 24, both for arrows and for the line
   that shows where a dragged row would go. */
.tree :global(.tree-row) { --inset: calc(0.375rem + var(--depth) * 1rem) }
.tree :global(.tree-row::after) { inset-inline-start: var(--inset) }

.tree :global(.tree-arrow) {
  width: calc(var(--inset) + 1.25rem);
  padding-inline-start: var(--inset);
}

.tree :global(.drop-below[aria-expanded="true"]::after) {
  inset-inline-start: calc(var(--inset) + 1rem);
}

/* An entry fills what its arrow leaves of the tree's width. If it needs more, it can have as much
   as one that's two deep, and the tree scrolls sideways. The margins bring its arrow and its
   holder's into view along with it. */
.entry {
  display: flex;
  gap: 0.35rem;
  align-items: center;
  min-width: calc(100cqw - var(--inset) - 1.75rem);
  max-width: calc(100cqw - 4.125rem);
  scroll-margin-inline: 3.625rem 0.5rem;
}

.entry :global(svg) { flex: none; width: 0.95rem; height: 0.95rem; color: var(--muted-foreground) }
.entry[data-kind="room"] { font: 600 1.05rem var(--font-heading) }

.entry[data-kind="player"], .entry[data-kind="player"] :global(svg) {
  color: var(--trouble);
  font-weight: 600;
}

.name { display: flex; align-items: baseline; min-width: 0; white-space: nowrap }
.name span { overflow: hidden; text-overflow: ellipsis }
.name i { color: var(--muted-foreground); font-family: var(--font-heading); white-space: pre }

.tree :global([aria-selected="true"]) {
  background: color-mix(in srgb, var(--touch) 28%, transparent);
}

.flag { display: flex }
.flag :global(svg) { width: 0.75rem; height: 0.75rem }

.swatch {
  flex: none;
  width: 0.6rem;
  height: 0.6rem;
  margin-inline: auto 0.3rem;
  border-radius: 50%;
}

.swatch[data-awareness="in_reach"] { background: var(--touch) }
.swatch[data-awareness="in_sight"] { background: var(--sight) }
.swatch[data-awareness="felt"] { border: 1.5px dashed var(--touch) }

.swatch[data-awareness="unknown"] {
  border: 1px solid color-mix(in srgb, var(--muted-foreground) 50%, transparent);
}

@media (max-width: 1020px) { .outline { min-height: 22rem } }
