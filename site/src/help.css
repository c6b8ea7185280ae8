.halves {
  display: grid;
  grid-template-columns: repeat(auto-fit, minmax(min(18rem, 100%), 1fr));
  align-items: center;
  gap: 1rem 2rem;
}

figure {
  margin: 0;
  padding: 1rem 0;
  border-radius: 1rem;
  background: #262c55;
  color: var(--chalk);
}

figcaption {
  color: var(--faint-chalk);
  text-align: center;
}

.weave {
  --cells: 3;
  --pitch: min(6rem, 24vw);
}

.picture {
  position: relative;
  padding-block: var(--piece-height);
}

.letters {
  display: flex;
  justify-content: space-around;
  font: 1.5rem/1.6 var(--font-heading);
}

ol {
  display: grid;
  gap: 0.75rem;
  margin: 0;
  font-size: 0.95rem;
}

.practice {
  align-items: start;
  font-size: 0.95rem;
}

.keys {
  align-items: start;
}

h3,
p,
dl {
  margin: 0;
}
