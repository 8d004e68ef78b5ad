#sheet { touch-action: none; user-select: none; }

/* Once it all fits, the grid and the outlines fade, and leave just a very full letter. */
#sheet.posted { --guides: 0; }
#sheet.dragging { --glide: 0.08s; cursor: grabbing; }

.piece { --dashes: 2.5 2; --edge: 0.9; --cover: 0.88; --tint: 8%; cursor: grab; }
.piece.settled { --dashes: none; --edge: 0.6; --cover: 1; --tint: 26%; }
.piece.selected { --edge: 1.3; filter: drop-shadow(0 1px 1.5px #0006); }

.ghost-outline {
  fill: var(--wash);
  fill-opacity: 0.3;
  stroke: var(--ink);
  stroke-width: 1.8;
  stroke-linecap: round;
  stroke-dasharray: 0 4;
  pointer-events: none;
}

.margin { stroke: var(--ink); stroke-width: 0.6; stroke-dasharray: 1 2; }
.reach { fill: transparent; }
.handle { fill: var(--ink); stroke: var(--paper); stroke-width: 0.8; }
#tab, #knob { color: white; }
#tab { cursor: ew-resize; }
#tab.sideways { cursor: ns-resize; }
#knob { cursor: pointer; }

/* A finger needs larger handles. */
@media (max-width: 52rem), (pointer: coarse) {
  #tab, #knob { scale: 1.4; }
}

@media (prefers-reduced-motion: no-preference) {
  .tab { transition: transform var(--glide, 0.18s) ease-out; }
}

.clash { pointer-events: none; }
.clash rect { fill: var(--fault); opacity: 0.1; }
.clash path { stroke: var(--fault); stroke-width: 0.7; opacity: 0.55; }
