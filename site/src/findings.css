.findings {
  padding: 1.25rem;
  border: 1px solid var(--border);
  border-radius: 1.25rem;
  background: var(--sheet);
}

h2 {
  margin: 0;
  font-size: 1.35rem;
}

.tally {
  --fill: light-dark(#3d4796, #a9c6ff);
  margin-top: 1.25rem;
}

.twins {
  --fill: var(--deep-gold);
  margin: 0.85rem -0.6rem 0;
  padding: 0.5rem 0.6rem 0.75rem;
  border-radius: 0.75rem;
  background: var(--pale-gold);
}

header {
  display: flex;
  align-items: center;
  gap: 0.5rem;
  min-height: 2rem;
}

h3 {
  margin: 0 auto 0 0;
  font: 600 0.95rem var(--font-sans);
}

.count {
  font-variant-numeric: tabular-nums;
}

.bar {
  overflow: hidden;
  margin-top: 0.25rem;
  border-radius: 3px;
  background: color-mix(in srgb, var(--fill) 18%, transparent);
}

.bar div {
  height: 6px;
  background: var(--fill);
  transition: width 0.4s;
}

p {
  margin: 0.5rem 0 0;
  color: var(--muted-foreground);
  font-size: 0.85rem;
}

ul {
  display: flex;
  flex-wrap: wrap;
  gap: 0.35rem;
  margin: 0.6rem 0 0;
  padding: 0;
  list-style: none;
}

ul:empty {
  display: none;
}

li {
  margin: 0;
  padding: 0.15rem 0.5rem;
  border-radius: 0.4rem;
}

.found {
  background: color-mix(in srgb, var(--fill) 14%, transparent);
  font: 700 0.95rem/1.5 var(--font-heading);
  letter-spacing: 0.04em;
  animation: pop 0.35s;
}

.found.current {
  background: var(--gold);
  color: var(--ink);
}

.complete {
  display: flex;
  align-items: center;
  gap: 0.3rem;
  padding-inline: 0.75rem;
  font-weight: 600;
}

.hint {
  position: relative;
  display: flex;
  align-items: center;
  gap: 0.55rem;
  border: 1px dashed var(--fill);
  font-size: 1rem;
}

.unknown {
  width: 1em;
  height: 1.3em;
  border-bottom: 2px solid var(--dim-text);
}

/* Beside the board, a long list scrolls by itself, so that the board stays in view. */
@media (min-width: 60rem) {
  .findings {
    contain: size;
    overflow-y: auto;
  }
}

@keyframes pop {
  0% { scale: 0.5; opacity: 0 }
  60% { scale: 1.15 }
}
