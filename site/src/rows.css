.rows {
  position: relative;
  margin-block: 0.5rem;
}

.places {
  display: grid;
  grid-auto-columns: minmax(0, 1fr);
  grid-auto-flow: column;
}

/* A button is wider than the outline that it draws, so that it's easier to hit. */
.place {
  position: relative;
  min-width: 0;
  height: var(--piece-height);
  min-height: 0;
  background: none;
  outline: none;
  opacity: 1;
  cursor: pointer;
  touch-action: none;
}

.place[aria-disabled="true"] {
  cursor: default;
  touch-action: auto;
}

.place::before {
  content: "";
  position: absolute;
  inset-block: 0;
  box-sizing: border-box;
  width: var(--piece-width);
  border: 1.5px dashed #6a719f;
  background: #0002;
}

.place.left::before {
  right: calc(var(--cut) / 2);
  border-radius: var(--left-corners);
}

.place.right::before {
  left: calc(var(--cut) / 2);
  border-radius: var(--right-corners);
}

.place.next::before {
  border: 2px solid var(--faint-chalk);
  background: #fff1;
}

.place:focus-visible::before {
  z-index: 1;
  border-color: transparent;
  background: none;
  outline: 3px solid #fff;
  outline-offset: 2px;
}

.preview {
  position: absolute;
  top: calc(100% + 0.4rem);
  width: 1.5rem;
  border-radius: 50%;
  background: var(--chalk);
  color: var(--ink);
  font: 700 0.9rem/1.5rem var(--font-heading);
  text-align: center;
  translate: -50%;
}

.left .preview {
  left: 60%;
}

.right .preview {
  left: 40%;
}
