.slips {
  display: grid;
  grid-template-columns: 1fr 1fr;
  gap: 0.8rem 0.6rem;
  margin: 0;
  padding: 0;
  list-style: none;
}

li { display: grid; min-width: 0; margin: 0; }

.slip {
  position: relative;
  display: flex;
  flex-direction: column;
  align-items: stretch;
  gap: 0.2rem;
  min-width: 0;
  padding: 0.55rem 0.6rem 0.35rem;
  border-radius: 3px;
  background: var(--paper);
  color: #4d473c;
  box-shadow: 0 1px 2px #0006, 0 3px 8px #0003;
  text-align: start;
  cursor: grab;
  touch-action: pan-y;
  user-select: none;
  transition: opacity 0.2s;
}

.slip[aria-pressed="true"] { box-shadow: 0 0 0 2px var(--desk), 0 0 0 4px var(--wash); }
.slip > svg { width: 100%; max-width: 9.5rem; height: auto; margin-bottom: auto; }

/* Once a postscript is on the sheet, its slip keeps a fainter copy, which is still upright. */
.slip:not(.waiting) { background: #c9cabb; }
.slip:not(.waiting) > svg { opacity: 0.75; }

.about {
  overflow: hidden;
  font-size: 0.76rem;
  font-style: italic;
  text-overflow: ellipsis;
  white-space: nowrap;
}

.standing {
  position: absolute;
  top: -0.55rem;
  right: 0.3rem;
  display: flex;
  align-items: center;
  gap: 0.2em;
  padding: 0.05em 0.55em;
  border-radius: 1em;
  background: #a8261d;
  color: white;
  font-size: 0.7rem;
  line-height: 1.35;
}

.settled .standing { background: #22603a; }
.waiting .standing { display: none; }

/* A few slips can have the whole column. */
@media (min-width: 52.01rem) {
  .slips:not(:has(> :nth-child(4))) { grid-template-columns: 1fr; }
  .slips:not(:has(> :nth-child(4))) .slip > svg { max-width: min(14rem, 26vh); }
  .slips:not(:has(> :nth-child(4))) .about { font-size: 0.85rem; }
}

@media (max-width: 52rem) {
  .slips { display: flex; margin: 0 -0.75rem; padding: 0.65rem 0.75rem 0.5rem; overflow-x: auto; }
  li { flex: 0 0 9rem; }
  .slip { touch-action: pan-x; }
}
