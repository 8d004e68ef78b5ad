/* The sheet is as large as its container allows, and always exactly the shape of the drawing. */
#sheet {
  display: block;
  width: min(100cqw, 100cqh * var(--ratio), 62rem);
  overflow: visible;
  box-shadow: var(--lifted);
  border-radius: 4px;
}

.piece { --dashes: 2.5 2; --edge: 0.9; --cover: 0.88; --tint: 8%; }
.piece.settled { --dashes: none; --edge: 0.6; --cover: 1; --tint: 26%; }
.piece.selected { --edge: 1.3; filter: drop-shadow(0 1px 1.5px #0006); }

.clash { pointer-events: none; }
.clash rect { fill: var(--fault); opacity: 0.1; }
.clash path { stroke: var(--fault); stroke-width: 0.7; opacity: 0.55; }
