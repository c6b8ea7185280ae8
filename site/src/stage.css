.stage {
  --pitch: min(100cqw / var(--cells), clamp(6rem, 42svh - 12.3rem, 11rem));
}

.captions {
  display: grid;
  grid-template-columns: repeat(var(--cells), minmax(0, 1fr));
  height: 3.25rem;
  margin: 0;
  padding: 0;
  list-style: none;
  text-align: center;
}

.captions li {
  position: relative;
  margin: 0;
}

.captions b {
  display: block;
  font: 700 min(2rem, var(--pitch) * 0.4) / 1.1 var(--font-heading);
}

.captions small {
  display: block;
  color: var(--faint-chalk);
  font-size: clamp(0.65rem, var(--pitch) * 0.11, 0.8rem);
  line-height: 1.15;
}

.made {
  color: var(--word-color, inherit);
}

.unfinished {
  color: var(--faint-chalk);
}

.stray {
  color: #ff9d94;
}

/* An empty box, for the letter that's still to be named. */
.unread {
  width: 0.8em;
  margin-inline: auto;
  border-radius: 0.15em;
  background: #fff2;
  box-shadow: inset 0 0 0 2px var(--chalk);
  color: transparent;
  scale: 1 0.9;
}

/* The leftmost is the one that's asked for. */
li:has(.unread) ~ li .unread {
  opacity: 0.45;
}

.swap {
  position: absolute;
  top: 0;
  left: calc(50% + min(1rem, var(--pitch) * 0.15));
  display: grid;
  place-content: center;
  width: 1.5rem;
  height: min(2.2rem, var(--pitch) * 0.44);
  min-height: 0;
  border-radius: 0.4rem;
  color: var(--faint-chalk);
}

.swap:hover {
  background: #fff2;
}

@media (max-width: 32rem) {
  /* This puts the numbers on a line of their own, below the word "dots". */
  .captions small {
    word-spacing: 100vw;
  }

  .swap {
    font-size: 0.7rem;
  }
}
