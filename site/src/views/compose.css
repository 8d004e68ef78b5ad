.compose {
  display: grid;
  grid-template-columns: minmax(0, 29rem) minmax(0, 1fr);
  align-items: start;
  gap: 1.5rem 3rem;
  width: 100%;
  max-width: 80rem;
  margin-inline: auto;
  padding: 0.5rem 1.5rem 1.5rem;
}

form { display: grid; grid-template-columns: 100%; gap: 0.65rem; max-width: none; }
header, .finish { display: flex; flex-wrap: wrap; align-items: center; justify-content: space-between; gap: 0.5rem; }
h2 { margin: 0; font-size: 1.25rem; }
.finish { padding-top: 0.75rem; border-top: 1px solid var(--border); }

#outcome { position: sticky; top: 1rem; display: grid; grid-template-columns: 100%; gap: 0.9rem; }
[role="status"] { margin: 0; font-style: italic; text-align: center; }

.offer { display: flex; flex-wrap: wrap; justify-content: center; gap: 0.5rem; }
.offer input { flex: 1 1 12rem; width: auto; min-width: 0; font-size: 0.85rem; text-overflow: ellipsis; }
.offer small { flex-basis: 100%; color: var(--faint); text-align: center; }

@media (max-width: 52rem) {
  .compose { grid-template-columns: minmax(0, 1fr); padding-inline: 0.75rem; }
  #outcome { position: static; }
}
