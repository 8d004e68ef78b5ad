.tools, .tools > div { display: flex; flex-wrap: wrap; justify-content: center; gap: 0.35rem; }
.tools { column-gap: 1.25rem; }
.tools :global(button) { padding-inline: 0.65rem; }
.quiet :global(button):is(:not(:hover), :disabled) { border-color: transparent; background: none; box-shadow: none; }

/* This keeps its height when it's empty, so that the sheet doesn't jump as a piece is picked up. */
.shapes {
  display: flex;
  justify-content: safe center;
  gap: 2px;
  height: 2.75rem;
  overflow-x: auto;
  scrollbar-width: none;
}

.shapes button {
  display: grid;
  flex: none;
  place-items: center;
  width: auto;
  min-width: 2.4rem;
  padding: 0 0.5rem;
  border-radius: 6px;
  fill: #ffffff55;
  outline-offset: -2px;
}

.shapes button:hover, .shapes [aria-pressed="true"] { background: #ffffff18; fill: var(--wash); }

@media (max-width: 52rem) {
  .tools > div { flex: 1 0 100%; }
  .tools :global(button) { flex: 1; gap: 0.25rem; padding-inline: 0.2rem; font-size: 0.82rem; }
}

@media (max-width: 52rem), (hover: none) {
  kbd { display: none; }
}

@media (min-width: 52.01rem) and (max-width: 84rem) {
  .quiet span { display: none; }
}
