.verdicts { display: grid; gap: 0.3rem; margin: 0; padding: 0; list-style: none }
.verdicts li { display: flex; gap: 0.5rem; align-items: center; color: var(--muted-foreground) }
.verdicts b { color: var(--foreground); font-weight: 600 }

.mark {
  display: grid;
  flex: none;
  place-items: center;
  width: 1.6rem;
  height: 1.6rem;
  border: 1px dashed currentColor;
  border-radius: 50%;
}

.mark :global(svg) { width: 0.9rem; height: 0.9rem }
.yes .mark { border: 0; background: var(--tint); color: #1c1408 }

.route, .dead-end {
  padding: 0.65rem 0.75rem;
  border: 1px solid var(--border);
  border-radius: 0.6rem;
  background: var(--paper);
}

.route header { display: flex; gap: 0.3rem; align-items: center; min-height: 1.9rem }
.route h3 { flex: 1; letter-spacing: 0.03em }

.route ol {
  display: grid;
  gap: 0.25rem;
  margin: 0.5rem 0 0;
  padding: 0;
  font: 0.975rem/1.35 var(--font-heading);
  list-style: none;
  counter-reset: step;
}

.route li { display: flex; gap: 0.5rem; align-items: baseline; counter-increment: step }

.route li::before {
  content: counter(step);
  flex: 0 0 1.3rem;
  border-radius: 1rem;
  background: var(--muted);
  font: 600 0.7rem/1.3rem var(--font-sans);
  text-align: center;
}

.route li[aria-current]::before { background: var(--touch); color: #1c1408 }
.route li.taken { color: var(--muted-foreground) }
.route li.taken::before { content: "✓"; background: var(--carry); color: #1c1408 }

.dead-end { border-color: color-mix(in srgb, var(--trouble) 45%, transparent) }
.dead-end h3 { color: var(--trouble) }
.dead-end p { margin: 0.35rem 0 0; font: 0.975rem/1.35 var(--font-heading) }
