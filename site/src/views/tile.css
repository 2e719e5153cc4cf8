.slot { position: relative; display: grid }

.tile {
  position: relative;
  display: grid;
  gap: 0.15rem;
  place-content: center;
  justify-items: center;
  min-width: 3.6rem;
  padding: 0.4rem 0.45rem 0.3rem;
  border: 1px var(--edge-style, solid) var(--edge);
  border-radius: 0.4rem;
  background: var(--fill);
  color: var(--ink);
  font-size: 0.75rem;
  font-weight: 500;
  line-height: 1.15;
  text-align: center;
  transition: background-color 0.35s, color 0.35s, border-color 0.35s;
}

.tile span, .tile small { max-width: 5.5rem; overflow-wrap: anywhere }
.tile small { color: inherit; font-size: 0.65rem; font-style: italic }
.tile :global(svg) { flex: none; width: 1.35rem; height: 1.35rem }
.tile:hover { filter: brightness(1.12) }

.tile[aria-pressed="true"], .tile:focus-visible {
  z-index: 1;
  outline: 2px solid #fff;
  outline-offset: 2px;
}

.label {
  display: flex;
  gap: 0.3rem;
  align-items: center;
  padding: 0.25rem 0.5rem;
  border-radius: 0 0 0.35rem 0.35rem;
}

.label > :global(svg) { width: 0.95rem; height: 0.95rem }
.label span { max-width: 9rem }

.glowing { box-shadow: 0 0 0.8rem 0.2rem #ffe9a3, 0 0 2.6rem 1rem #ffc44d80 }

[data-kind="door"] {
  width: 4.5rem;
  min-height: 6.25rem;
  padding-inline: 0.2rem;
  border-radius: 2.25rem 2.25rem 0 0;
}

[data-kind="player"] { --fill: #b93a2b; --edge: #ff9a85; --edge-style: solid; --ink: #fff }
[data-kind="player"]:not(.label) { min-height: 4.25rem; border-radius: 1.8rem 1.8rem 0.4rem 0.4rem }

.padlock, .unlit {
  position: absolute;
  inset: -0.55rem -0.45rem auto auto;
  display: grid;
  padding: 0.2rem;
  border: 1px solid #d9c9a8;
  border-radius: 50%;
  background: #14161f;
  color: #f4e6c8;
}

.unlit { inset: -0.55rem auto auto -0.45rem }
[data-kind="door"] .padlock { inset: 0.1rem -0.1rem auto auto }
.padlock :global(svg), .unlit :global(svg) { width: 0.7rem; height: 0.7rem }

.held .tile { opacity: 0.4 }

.targets {
  position: absolute;
  inset: 50% 0 auto;
  z-index: 3;
  display: none;
  height: max(100%, 4.2rem);
  overflow: hidden;
  border-radius: 0.4rem;
  outline: 2px solid var(--touch);
  translate: 0 -50%;
}

.slot:hover .targets { display: grid }

.targets div {
  display: grid;
  place-items: center;
  background: #14161fd9;
  font-size: 0.75rem;
  font-weight: 600;
}

.targets div:hover { background: var(--touch); color: #1c1408 }
