.masthead {
  display: flex;
  flex-wrap: wrap;
  align-items: center;
  gap: 0.4rem 1.5rem;
  padding: 0.8rem 1.5rem 0.6rem;
}

h1 { margin: 0; color: var(--primary-text); font-size: 1.55rem; line-height: 1; }
nav { display: flex; gap: 0.35rem; margin-inline: auto; }

.extras { display: flex; gap: 0.3rem; }

/* Each letter is a little stamp, which is filled in once the letter has been posted. */
nav a {
  display: grid;
  place-items: center;
  width: 2rem;
  height: 2.2rem;
  border: 2px dotted var(--input);
  background-clip: padding-box;
  color: var(--foreground);
  font-variant-numeric: lining-nums;
  text-decoration: none;
}

nav a:hover { background-color: var(--accent); }
nav a.posted { border-color: #e6d9bd; background-color: #a6372f; }
nav a[aria-current] { border-color: var(--paper); background-color: var(--paper); color: var(--letter-ink); }
nav a[aria-current].posted { color: #a6372f; font-weight: bold; }

@media (max-width: 52rem) {
  .masthead { column-gap: 0.5rem; padding: 0.6rem 0.75rem 0.4rem; }
  h1 { flex: 1; min-width: 0; font-size: 1.1rem; }
  nav { flex: 1 0 100%; order: 1; }
  nav a { flex: 1; height: 2rem; }
}
