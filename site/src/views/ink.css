.pen {
  fill: none;
  stroke: currentColor;
  stroke-width: var(--nib, 1.15);
  stroke-linecap: round;
  stroke-linejoin: round;
}

/* hand.stet allows 10 units for each character. A typewriter's are all 9 wide at this size, which
   is also the largest at which stacked accents stay within their line. */
.typeset {
  fill: currentColor;
  font: 15px Menlo, Consolas, "DejaVu Sans Mono", "Courier New", monospace;
  text-anchor: middle;
}

.scrawl {
  --nib: 1.5;
  display: inline-block;
  height: 1.4em;
  max-width: 100%;
  overflow: visible;
  vertical-align: middle;
}
