form {
  display: flex;
  flex-flow: row wrap;
  gap: 0.5rem;
}

form button {
  align-self: end;
}

label {
  flex: 1 1 8rem;
}

h3 {
  margin: 0 0 0.35rem;
  color: var(--muted-foreground);
  font: 600 0.85rem var(--font-sans);
}

.shelf {
  display: grid;
  grid-template-columns: repeat(4, minmax(0, 1fr));
  gap: 0.35rem;
}

.choice {
  display: grid;
  grid-template-columns: 1fr auto;
  gap: 0.1rem;
  padding: 0.3rem 0.6rem;
  border: 1px solid var(--border);
  border-radius: 0.6rem;
  background: var(--paper);
  text-align: left;
}

.choice:hover,
.choice[aria-current="true"] {
  border-color: var(--key-text);
}

.choice.solved {
  background: var(--pale-gold);
}

.choice b {
  font: 700 0.95rem/1.2 var(--font-heading);
  letter-spacing: 0.04em;
}

.choice small {
  font-size: 0.75rem;
  white-space: nowrap;
}

.choice span {
  display: flex;
  grid-column: 1 / -1;
  gap: 0.3rem;
  font-size: 0.65rem;
}

@media (max-width: 44rem) {
  .shelf {
    grid-template-columns: repeat(2, minmax(0, 1fr));
  }
}
