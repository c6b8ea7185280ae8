h2 {
  margin: 0 0.25rem 0.4rem;
  color: var(--muted-foreground);
  font: 600 0.85rem var(--font-sans);
  letter-spacing: 0;
}

.keys {
  display: grid;
  grid-template-columns: repeat(13, minmax(0, 1fr));
  gap: 0.3rem;
}

.key {
  display: flex;
  align-items: center;
  justify-content: center;
  gap: 0;
  height: 2.75rem;
  border: 1px dashed var(--border);
  border-radius: 0.55rem;
  color: var(--dim-text);
  font-size: 1.05rem;
  transition: background 0.2s, color 0.2s;
}

/* The space after the letter. Unlike a gap, it gives way where M or W would spill out. */
.key::before {
  content: "";
  flex: 0 1 0.4em;
}

.key b {
  order: -1;
  font: 400 1.1em var(--font-heading);
}

.key.possible,
.key.practice {
  border: 1px solid var(--key-edge);
  background: var(--key-face);
  box-shadow: 0 2px var(--key-edge);
  color: var(--key-text);
}

.key.possible b,
.key.practice b {
  font-weight: 700;
}

.key.practice {
  flex-direction: column;
  line-height: 1;
}

.key.practice::before {
  flex-basis: 0.2em;
}

.key.known {
  border-color: var(--deep-gold);
  background: var(--pale-gold);
  box-shadow: 0 2px var(--deep-gold);
}

.key.possible:hover,
.key.practice:hover {
  background: var(--key-hover);
}

/* Marks are bars, so that they can't be taken for braille dots. */
.marks {
  display: flex;
  gap: 2px;
}

.marks span {
  width: 0.55em;
  height: 0.3em;
  border: 1px solid var(--key-edge);
}

.marks .earned {
  border-color: var(--deep-gold);
  background: var(--deep-gold);
  forced-color-adjust: none;
}

@media (max-width: 44rem) {
  .keys {
    grid-template-columns: repeat(7, minmax(0, 1fr));
  }

  .key {
    height: 2.4rem;
    font-size: 0.9rem;
  }
}

/* With large text, a phone has no room for seven keys in a row. */
@media (width < 20rem) {
  .keys {
    grid-template-columns: repeat(auto-fill, minmax(2.5rem, 1fr));
  }
}
