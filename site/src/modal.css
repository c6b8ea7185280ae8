.modal {
  width: min(52rem, 100vw - 1rem);
  max-width: none;
  border-radius: 1.25rem;
  background: var(--sheet);
}

header {
  display: flex;
  align-items: center;
  justify-content: space-between;
}

h2 {
  margin: 0;
  font-size: 1.5rem;
}
