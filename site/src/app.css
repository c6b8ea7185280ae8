.page {
  max-width: 80rem;
  margin-inline: auto;
  padding: 0 clamp(0.5rem, 2vw, 1.5rem) 1rem;
}

header {
  display: flex;
  flex-wrap: wrap;
  align-items: center;
  gap: 0.5rem 0.75rem;
  padding: 0.85rem 0.25rem;
}

h1 {
  margin: 0 auto 0 0;
  font-size: clamp(1.3rem, 3vw, 1.8rem);
}

.table {
  container-type: inline-size;
  padding: 1.25rem clamp(0.25rem, 2vw, 1.5rem);
  border-radius: 1.25rem;
  background: radial-gradient(ellipse at 50% 30%, #2c3362, var(--ink) 75%);
  color: var(--chalk);
}
