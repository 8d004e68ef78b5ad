.pen {
  fill: none;
  stroke: currentColor;
  stroke-width: var(--nib, 1.15);
  stroke-linecap: round;
  stroke-linejoin: round;
}

.typeset {
  fill: currentColor;
  font: italic 16px Georgia, serif;
}

.scrawl {
  --nib: 1.5;
  display: inline-block;
  height: 1.4em;
  max-width: 100%;
  overflow: visible;
  vertical-align: middle;
}
