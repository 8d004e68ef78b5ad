.telegram {
  margin: 0;
  padding: 0.7rem 0.9rem 0.9rem;
  border: 0;
  background: #ecd596;
  color: #2d2616;
  box-shadow: var(--lifted);
  rotate: -1deg;
}

small {
  display: block;
  margin-bottom: 0.6rem;
  padding-bottom: 0.3rem;
  border-bottom: 3px double currentColor;
  color: #6d2a1c;
  font-size: 0.72rem;
  letter-spacing: 0.14em;
  text-align: center;
  text-transform: uppercase;
}

/* The message is on strips of tape, pasted to the form. */
p {
  display: inline;
  padding: 0.12em 0.4em;
  background: #fdf8e8;
  box-decoration-break: clone;
  -webkit-box-decoration-break: clone;
  font: 0.85rem/1.85 "Courier New", ui-monospace, monospace;
  font-weight: bold;
}
