/* The cutaway is always a night scene, since its subject is light. */
.cutaway {
  --darkness: #0e111b;
  --timber: #7d6140;
  display: flex;
  flex: 1;
  flex-direction: column;
  min-height: 0;
  background: radial-gradient(ellipse at 50% 0, #232a42, #141826 75%);
  color: #e9e3d5;
  color-scheme: dark;
  user-select: none;
}

.rooms {
  display: flex;
  flex: 1;
  flex-wrap: wrap;
  gap: 0.75rem;
  align-content: safe center;
  padding: 1rem 1rem 0.5rem;
  overflow: auto;
}

.room {
  position: relative;
  display: flex;
  flex: 1 1 auto;
  flex-direction: column;
  min-width: min(13rem, 100%);
  min-height: 9.5rem;
  border: 2px solid #3b4260;
  border-bottom-width: 7px;
  border-radius: 0.6rem 0.6rem 0.2rem 0.2rem;
  background-color: var(--darkness);
  transition: background-color 0.6s, border-color 0.6s;
}

.room.lit {
  border-color: var(--timber);
  background-color: #4b3520;
  background-image: radial-gradient(ellipse at 50% 35%, #ffc86e38, transparent 75%),
    repeating-linear-gradient(90deg, #0000 0 1.1rem, #0000000f 1.1rem 2.2rem);
}

.room-name {
  position: absolute;
  inset: 0.4rem auto auto 0.5rem;
  display: flex;
  gap: 0.5rem;
  align-items: baseline;
  width: auto;
  max-width: calc(100% - 1rem);
  padding: 0 0.35rem;
  overflow: hidden;
  border-radius: 0.25rem;
  background: none;
  color: inherit;
  font: 600 1.05rem/1.5 var(--font-heading);
  white-space: nowrap;
}

.room-name[aria-pressed="true"] { outline: 2px solid #fff }

.room-name small {
  display: flex;
  gap: 0.2rem;
  align-items: center;
  color: #c4bfb4;
  font: 0.7rem var(--font-sans);
}

.room-name :global(svg) { width: 0.75rem; height: 0.75rem }

.floor {
  display: flex;
  flex: 1;
  flex-wrap: wrap;
  gap: 0.6rem;
  align-items: flex-end;
  align-content: flex-end;
  padding: 2.4rem 0.6rem 0;
}

.furniture, .side {
  display: flex;
  flex-wrap: wrap-reverse;
  gap: 0.6rem;
  align-items: flex-start;
  justify-content: space-evenly;
}

.furniture { flex: 1 }

.pile { display: grid; scroll-margin: 3rem 1rem 1rem; animation: arrive 0.35s ease-out }
.side[data-side="on"] { padding: 0 0.5rem }

.side[data-side="inside"], .side[data-side="under"] {
  background-color: var(--darkness);
  transition: background-color 0.6s;
}

.side.lit:not([data-side="on"]) { background-color: #7a5a30 }

.side[data-side="inside"] {
  min-height: 1.5rem;
  padding: 0.65rem 0.6rem 0.3rem;
  border: 3px solid #b08b58;
  border-block-width: 0;
}

.side[data-side="under"] {
  padding: 0.35rem 0.5rem 0.3rem;
  border-radius: 0 0 0.3rem 0.3rem;
  background-image: repeating-linear-gradient(135deg, #0000 0 5px, #ffffff12 5px 6px);
}

/* A lid is a bar across the top, which swings up when it's open. */
.vessel { position: relative; display: grid; padding-top: 5px }

.vessel::before {
  content: "";
  position: absolute;
  inset: 0 auto auto 0;
  width: 100%;
  height: 5px;
  border-radius: 3px;
  background: #b08b58;
  transform-origin: left;
  transition: rotate 0.45s, width 0.45s;
}

.vessel[data-lid="open"]::before { width: 1.2rem; rotate: -120deg }
.vessel[data-lid="lidless"]::before { display: none }

.glass > .vessel::before { background: #a9dcf7 }
.glass > .vessel > .side[data-side="inside"], .glass > .side[data-side="under"] {
  border: 2px solid #a9dcf7a0;
  border-block-width: 0;
  background-image:
    linear-gradient(115deg, #bfe8ff45 0 14%, #bfe8ff17 14% 22%, #bfe8ff3a 22% 27%, #bfe8ff17 27%);
}

.pockets > .side[data-side="inside"] {
  max-width: 15rem;
  gap: 0.35rem;
  padding: 0.4rem;
  border: 2px solid #c9523f;
  border-bottom: 0;
  border-radius: 0.8rem 0.8rem 0 0;
}

.legend {
  display: flex;
  flex-wrap: wrap;
  gap: 0.2rem 1rem;
  margin: 0;
  padding: 0.25rem 1rem 0.6rem;
  color: #b9bccb;
  font-size: 0.75rem;
  list-style: none;
}

.legend li { display: flex; gap: 0.35rem; align-items: center }

.legend li[data-awareness]::before {
  content: "";
  width: 0.75rem;
  height: 0.75rem;
  border: 1px var(--edge-style) var(--edge);
  border-radius: 0.2rem;
  background: var(--fill);
}

.dragging, .dragging :global(*) { cursor: grabbing }

.dragging .room:hover:not(:has(.pile:hover)), .dragging .side:hover:not(:has(.pile:hover)) {
  outline: 2px dashed var(--touch);
  outline-offset: -2px;
}

.ghost-tile {
  position: fixed;
  z-index: 5;
  display: flex;
  gap: 0.3rem;
  align-items: center;
  margin: 0.9rem 0 0 1.3rem;
  padding: 0.25rem 0.55rem;
  border-radius: 0.4rem;
  background: #fff;
  box-shadow: 0 0.3rem 1rem #0009;
  color: #1c1408;
  font-size: 0.8125rem;
  white-space: nowrap;
  pointer-events: none;
}

.ghost-tile :global(svg) { width: 1rem; height: 1rem }

@media (min-width: 1750px) and (min-height: 950px) { .rooms { zoom: 1.25 } }
@media (max-width: 1420px) { .rooms { zoom: 0.85 } }

@media (max-width: 520px) {
  .rooms { zoom: 0.75; padding-inline: 0.6rem }
  .legend { gap: 0 0.6rem; padding-inline: 0.5rem; font-size: 0.65rem }
}

@keyframes arrive { from { opacity: 0; translate: 0 -0.5rem } }

@media (prefers-reduced-motion: reduce) { .pile { animation: none } }
