section {
  container-type: inline-size;
  padding: 1.25rem clamp(0.25rem, 2vw - 0.25rem, 1.5rem);
  border-radius: 1.25rem;
  background: radial-gradient(ellipse at 50% 30%, #2c3362, var(--ink) 75%);
  color: var(--chalk);
  outline: none;
  transition: box-shadow 0.6s;
}

.triumphant {
  --word-color: var(--gold);
  box-shadow: inset 0 0 0 3px var(--gold), inset 0 0 6rem #ffd66e30;
}

/* There's room for two lines, so the buttons don't jump as the remark changes. */
.remark {
  display: grid;
  place-content: center;
  min-height: 2.6em;
  margin: 0.25rem 0.5rem;
  font-size: 1.05rem;
  line-height: 1.3;
  text-align: center;
  text-wrap: balance;
}

/* In a narrower panel, a remark that has a reminder takes up to four. */
@container (width < 38rem) {
  .remark {
    min-height: 3.9em;
  }
}

@container (width < 26rem) {
  .remark {
    min-height: 5.2em;
  }
}

.sorry .remark {
  color: #ffb3ab;
}

.pleased {
  --word-color: #8fe8c6;
}

.pleased .remark,
.triumphant .remark {
  color: var(--word-color);
  font-weight: 600;
}

.actions {
  display: flex;
  flex-wrap: wrap;
  justify-content: center;
  gap: 0.5rem;
}

button {
  border: 1px solid #fff3;
  background: #ffffff12;
  color: var(--chalk);
}

/* Otherwise Next puzzle would need a row of its own, and push the chart down as it came. */
@container (width < 28rem) {
  button {
    padding-inline: 0.55rem;
  }

  button :global(svg) {
    display: none;
  }
}

button:hover {
  background: #ffffff26;
}

button.next {
  background: var(--gold);
  color: var(--ink);
  font-weight: 600;
}
