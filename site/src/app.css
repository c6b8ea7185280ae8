.page {
  max-width: 80rem;
  margin-inline: auto;
  padding: 0 clamp(0.5rem, 2vw, 1.5rem) 1rem;
}

header {
  display: flex;
  flex-wrap: wrap;
  align-items: center;
  gap: 0.5rem 0.75rem;
  padding: 0.85rem 0.25rem;
}

header button {
  border: 1px solid var(--border);
  background: var(--sheet);
}

header button:hover {
  background: var(--key-hover);
}

header label {
  align-items: center;
  align-content: center;
  align-self: stretch;
  padding: 0.4rem 0.25rem;
  font-weight: 500;
  cursor: pointer;
}

hgroup {
  flex: 1 1 16rem;
}

h1 {
  margin: 0;
  font-size: 1.6rem;
  line-height: 1.1;
}

hgroup p {
  margin: 0;
}

main {
  display: grid;
  grid-template-columns: minmax(0, 1fr);
  gap: 1rem;
}

/* This keeps the switch and the buttons to one row on a phone, so the chart stays near the board. */
@media (max-width: 30rem) {
  header {
    column-gap: 0.4rem;
  }

  header label {
    column-gap: 0.4rem;
    padding-inline: 0;
    font-size: 0.875rem;
  }

  header button {
    padding-inline: 0.4rem;
    font-size: 0.875rem;
  }

  header button :global(svg) {
    display: none;
  }
}

@media (min-width: 60rem) {
  main {
    grid-template-columns: minmax(0, 1fr) 20rem;
  }
}
