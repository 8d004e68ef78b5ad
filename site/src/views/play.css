.play {
  display: grid;
  flex: 1;
  grid-template:
    "stage heading" auto
    "stage ending" auto
    "stage slips" minmax(0, 1fr)
    "controls slips" auto
    / minmax(0, 1fr) 22rem;
  gap: 0.3rem 2rem;
  min-height: 0;
  padding: 0.5rem 1.5rem 1rem;
}

header {
  display: flex;
  flex-wrap: wrap;
  grid-area: heading;
  align-items: baseline;
  justify-content: space-between;
  gap: 0.2rem 0.75rem;
}

h2 { margin: 0; font-size: 1.25rem; }
.tally { color: var(--primary-text); font-size: 0.88rem; }
.tip { flex-basis: 100%; margin: 0; color: var(--faint); font-size: 0.9rem; line-height: 1.35; }

.ending { display: grid; grid-area: ending; gap: 0.9rem; margin: 0.5rem 0; }

@media (prefers-reduced-motion: no-preference) {
  .ending { animation: arrive 0.5s 0.6s ease-out backwards; }
}

@keyframes arrive {
  from { opacity: 0; translate: 2rem 0; }
}

.stage {
  z-index: 1;
  display: grid;
  grid-area: stage;
  place-items: center;
  container-type: size;
}

.controls { display: grid; grid-area: controls; grid-template-columns: 100%; gap: 0.3rem; }

[role="status"] {
  margin: 0.2rem 0 0;
  overflow: hidden;
  font-style: italic;
  text-align: center;
  text-overflow: ellipsis;
  white-space: nowrap;
}

aside { grid-area: slips; margin: 0 -0.5rem; padding: 0.65rem 0.5rem 0.35rem; overflow-y: auto; }

@media (max-width: 52rem) {
  .play {
    /* The ending goes below the sheet, which mustn't move under a finger when that comes or goes. */
    grid-template: "heading" "stage" "ending" "slips" "controls" / minmax(0, 1fr);
    align-content: start;
    padding: 0.25rem 0.75rem 1rem;
  }

  .stage { margin-top: 0.5rem; container-type: inline-size; }
  aside { margin: 0; padding: 0; overflow: visible; }
  [role="status"] { height: 2.6em; font-size: 0.9rem; line-height: 1.3; white-space: normal; }
}
