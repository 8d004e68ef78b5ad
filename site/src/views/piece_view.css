.outline {
  fill: color-mix(in srgb, var(--wash) var(--tint, 22%), var(--paper));
  fill-opacity: calc(var(--cover, 1) * var(--guides, 1));
  stroke: var(--ink);
  stroke-width: var(--edge, 0.6);
  stroke-dasharray: var(--dashes, none);
  stroke-opacity: var(--guides, 1);
  transition: fill-opacity 1.2s, stroke-opacity 1.2s;
}

.word { color: var(--ink); }

@media (prefers-reduced-motion: no-preference) {
  .word, .placed { transition: transform var(--glide, 0.18s) ease-out; }
}
