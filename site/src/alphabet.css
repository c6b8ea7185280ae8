h2 {
  margin: 0 0.25rem 0.4rem;
  color: var(--muted-foreground);
  font: 600 0.85rem var(--font-sans);
  letter-spacing: 0;
}

.keys {
  display: grid;
  grid-template-columns: repeat(13, minmax(0, 1fr));
  gap: 0.3rem;
}

.key {
  display: flex;
  align-items: center;
  justify-content: center;
  gap: 0.4em;
  height: 2.75rem;
  border: 1px dashed var(--border);
  border-radius: 0.55rem;
  color: light-dark(#736e65, #858aa3);
  font-size: 1.05rem;
  transition: background 0.2s, color 0.2s;
}

.key b {
  font: 400 1.1em var(--font-heading);
}

.key.possible {
  border: 1px solid light-dark(#8d93bd, #6a719f);
  background: light-dark(#fff, #2c3362);
  box-shadow: 0 2px light-dark(#8d93bd, #6a719f);
  color: light-dark(var(--ink), var(--chalk));
}

.key.possible b {
  font-weight: 700;
}

.key.possible:hover {
  background: light-dark(#eef0ff, #3a4280);
}

@media (max-width: 44rem) {
  .keys {
    grid-template-columns: repeat(7, minmax(0, 1fr));
  }

  .key {
    height: 2.4rem;
    font-size: 0.9rem;
  }
}
