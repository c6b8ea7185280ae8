/* Every size follows from --pitch, which is the width of one cell with the space around it. */
.stage {
  --pitch: min(100cqw / var(--cells), clamp(6rem, 17svh, 10rem));
  --piece-width: calc(var(--pitch) * 0.36);
  --piece-height: calc(var(--piece-width) * 2.5);
  --cut: calc(var(--pitch) * 0.04);
  --thread-height: max(3.5rem, var(--pitch) * 0.55);
  --corner: calc(var(--pitch) * 0.11);
  --left-corners: var(--corner) 3px 3px var(--corner);
  --right-corners: 3px var(--corner) var(--corner) 3px;
  width: calc(var(--pitch) * var(--cells));
  margin-inline: auto;
  user-select: none;
}

.rows {
  position: relative;
  margin-block: 0.5rem;
}

.places,
.captions {
  display: grid;
  grid-auto-columns: minmax(0, 1fr);
  grid-auto-flow: column;
}

.captions {
  height: 3.25rem;
  margin: 0;
  padding: 0;
  list-style: none;
  text-align: center;
}

.captions li {
  position: relative;
  margin: 0;
}

.captions b {
  display: block;
  font: 700 2rem/1.1 var(--font-heading);
}

.captions small {
  display: block;
  color: var(--faint-chalk);
  font-size: clamp(0.65rem, var(--pitch) * 0.11, 0.8rem);
  line-height: 1.15;
}

.made {
  color: var(--word-color, inherit);
}

.unfinished {
  color: var(--faint-chalk);
}

.stray {
  color: #ff9d94;
}

/* A button is wider than the outline that it draws, so that it's easier to hit. */
.place {
  position: relative;
  min-width: 0;
  height: var(--piece-height);
  min-height: 0;
  background: none;
  outline: none;
  opacity: 1;
  cursor: pointer;
}

.place[aria-disabled="true"] {
  cursor: default;
}

.place::before {
  content: "";
  position: absolute;
  inset-block: 0;
  box-sizing: border-box;
  width: var(--piece-width);
  border: 1.5px dashed #6a719f;
  background: #0002;
}

.place.left::before {
  right: calc(var(--cut) / 2);
  border-radius: var(--left-corners);
}

.place.right::before {
  left: calc(var(--cut) / 2);
  border-radius: var(--right-corners);
}

.place.next::before {
  border: 2px solid var(--faint-chalk);
  background: #fff1;
}

.place:focus-visible::before {
  z-index: 1;
  border-color: transparent;
  background: none;
  outline: 3px solid #fff;
  outline-offset: 2px;
}

.preview {
  position: absolute;
  top: calc(100% + 0.4rem);
  width: 1.5rem;
  border-radius: 50%;
  background: var(--chalk);
  color: var(--ink);
  font: 700 0.9rem/1.5rem var(--font-heading);
  text-align: center;
  translate: -50%;
}

.left .preview {
  left: 60%;
}

.right .preview {
  left: 40%;
}

.swap {
  position: absolute;
  top: 0.1rem;
  left: calc(50% + min(1rem, var(--pitch) * 0.15));
  display: grid;
  place-content: center;
  width: 1.6rem;
  height: 2rem;
  min-height: 0;
  border-radius: 0.4rem;
  color: var(--faint-chalk);
}

.swap:hover {
  background: #fff2;
}
