.paper { fill: var(--paper); }

.ruling {
  fill: none;
  stroke: #7f9bb0;
  stroke-width: 0.4;
  opacity: calc(0.45 * var(--guides, 1));
  transition: opacity 1.2s;
}

.letter { color: var(--letter-ink); }

.passage {
  fill: var(--wash);
  fill-opacity: 0.42;
  stroke: transparent;
  opacity: calc(0.35 + 0.65 * var(--guides, 1));
  transition: fill-opacity 0.2s, stroke 0.2s, opacity 1.2s;
}

/* Writing that has no postscript is shaded too, to show which cells it takes. */
.passage.bare { fill: #d9d2bf; opacity: var(--guides, 1); }

.passage.pointed-at {
  fill-opacity: 0.8;
  stroke: var(--ink);
  stroke-width: 0.8;
}

.signature { --nib: 1; }

.signature > path {
  fill: none;
  stroke: currentColor;
  stroke-width: 1.2;
  stroke-linecap: round;
  stroke-linejoin: round;
}

.stamp { color: #fdf3df; }
.gum { fill: #e6d9bd; }
.face { fill: #a6372f; }
.frame { fill: none; stroke: currentColor; stroke-width: 0.6; }

.perforations {
  fill: none;
  stroke: var(--paper);
  stroke-width: 4;
  stroke-linecap: round;
  stroke-dasharray: 0 6.4;
}

.stamp text {
  fill: currentColor;
  font: 600 5.5px Georgia, serif;
  letter-spacing: 1px;
  text-anchor: middle;
}

.postmark { fill: none; stroke: #14161f; stroke-width: 1.1; opacity: 0.85; pointer-events: none; }
.postmark circle:first-child { fill: var(--paper); fill-opacity: 0.8; }
.postmark text { fill: #14161f; stroke: none; font: bold 7.5px Georgia, serif; text-anchor: middle; }

@media (prefers-reduced-motion: no-preference) {
  .postmark { animation: thump 0.3s 0.3s ease-in backwards; }
}

@keyframes thump {
  from { opacity: 0; scale: 2.6; }
}
