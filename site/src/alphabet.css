h2 {
  margin: 0 0.25rem 0.4rem;
  color: var(--muted-foreground);
  font: 600 0.85rem var(--font-sans);
  letter-spacing: 0;
}

.keys {
  display: grid;
  grid-template-columns: repeat(13, minmax(0, 1fr));
  gap: 0.3rem;
}

.key {
  display: flex;
  align-items: center;
  justify-content: center;
  gap: 0.4em;
  height: 2.75rem;
  border: 1px dashed var(--border);
  border-radius: 0.55rem;
  color: var(--dim-text);
  font-size: 1.05rem;
  transition: background 0.2s, color 0.2s;
}

.key b {
  font: 400 1.1em var(--font-heading);
}

.key.possible {
  border: 1px solid var(--key-edge);
  background: var(--key-face);
  box-shadow: 0 2px var(--key-edge);
  color: var(--key-text);
}

.key.possible b {
  font-weight: 700;
}

.key.possible:hover {
  background: var(--key-hover);
}

@media (max-width: 44rem) {
  .keys {
    grid-template-columns: repeat(7, minmax(0, 1fr));
  }

  .key {
    height: 2.4rem;
    font-size: 0.9rem;
  }
}
