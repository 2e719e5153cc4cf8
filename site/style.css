@import "stet/look";

@palette { color: #a8600f; gray: warm }

:root {
  --font-heading: "Iowan Old Style", "Palatino Linotype", Palatino, Charter, Georgia,
    "Liberation Serif", serif;
  --font-size: 14px;
  --paper: light-dark(#fffdf7, #1d1a16);
  --panel: light-dark(#f9f4e9, #171512);
  --secondary: light-dark(#f0e9d9, #2e2922);
  --muted: light-dark(#f0e9d9, #28241e);
  --border: light-dark(#e2d8c3, #363027);

  /* Each sense has one color, wherever it's shown. */
  --sight: #5fb0e6;
  --touch: #f0ae3c;
  --carry: #6dbb7c;
  --trouble: light-dark(#b3321f, #ff9a85);
}

.app {
  --sidebar: clamp(16.75rem, 19vw, 21rem);
  display: grid;
  grid-template:
    "top top top" auto
    "outline stage inspector" minmax(0, 1fr)
    / var(--sidebar) minmax(0, 1fr) 20.25rem;
  height: 100dvh;
  background: var(--panel);
}

.sidebar {
  grid-area: outline;
  display: flex;
  flex-direction: column;
  min-height: 0;
  border-inline-end: 1px solid var(--border);
}

.stage {
  grid-area: stage;
  display: flex;
  flex-direction: column;
  min-height: 0;
  background: var(--paper);
}

.page { flex: 0 0 39%; overflow: auto }

.eyebrow {
  display: flex;
  gap: 0.35rem;
  align-items: center;
  margin: 0;
  color: var(--muted-foreground);
  font: 600 0.6875rem/1.4 var(--font-sans);
  letter-spacing: 0.07em;
  text-transform: uppercase;
}

.eyebrow svg { width: 0.875rem; height: 0.875rem }

/* The cutaway's tiles and its legend take their colors from how the player senses a thing. */
[data-awareness] { --edge-style: solid }
[data-awareness="in_reach"] { --fill: #f8d892; --edge: #fff0c9; --ink: #3a2606 }
[data-awareness="in_sight"] { --fill: #a9d8f5; --edge: #dff2fd; --ink: #0d2c42 }

[data-awareness="felt"] {
  --fill: #2b2417;
  --edge: var(--touch);
  --edge-style: dashed;
  --ink: #f8d892;
}

[data-awareness="unknown"] { --fill: #242a3d; --edge: #4a526e; --ink: #aab1c7 }

[data-sense="sight"] { --tint: var(--sight) }
[data-sense="touch"] { --tint: var(--touch) }
[data-sense="carry"] { --tint: var(--carry) }

.picker { display: none }

/* On a narrow screen the cutaway stays in view, and one panel at a time shows beneath it. */
@media (max-width: 1020px) {
  .app { display: flex; flex-direction: column }
  .stage { display: contents }
  .stage > .cutaway { flex: 0 0 38% }
  .picker { display: flex; flex: none; width: auto; margin: 0.4rem 0.75rem }
  .picker button { flex: 1; white-space: nowrap }
  .page, .sidebar, #inspector { flex: 1; order: 1; min-height: 0; border: 0 }
  .page { background: var(--paper) }
  .sidebar { overflow: auto }

  .app:not([data-panel="story"]) .page,
  .app:not([data-panel="selected"]) #inspector,
  .app:not([data-panel="outline"]) .sidebar { display: none }
}
