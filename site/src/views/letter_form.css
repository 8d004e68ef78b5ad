.pair { display: grid; grid-template-columns: 1fr 1fr; gap: 0.75rem; }
.caption { display: flex; align-items: baseline; justify-content: space-between; }
.add { justify-self: start; }

input, textarea {
  width: 100%;
  min-width: 0;
  border-color: transparent;
  background: var(--paper);
  color: var(--letter-ink);
  caret-color: currentColor;
}

input::placeholder { color: #77705f; }

ul { display: grid; gap: 0.8rem; margin: 0; padding: 0; outline: 0; list-style: none; }

li {
  display: grid;
  grid-template-columns: 2.7rem minmax(0, 1fr) auto;
  align-items: center;
  gap: 0.25rem 0.4rem;
  margin: 0;
}

li b { color: var(--primary-text); }
li small { color: var(--faint); font-style: italic; }
select { width: 100%; min-width: 0; font-size: 0.88rem; text-overflow: ellipsis; }
