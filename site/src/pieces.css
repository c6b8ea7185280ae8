.piece {
  --cutting: cut 0.5s calc(0.4s + var(--cell) * 0.12s) backwards;
  position: absolute;
  top: 0;
  left: 0;
  width: var(--piece-width);
  height: var(--piece-height);
  translate: calc((var(--cell) + 0.5) * var(--pitch) + var(--offset)) var(--drop, 0px);
  background: linear-gradient(160deg, #fff6, transparent 45%) var(--tint);
  box-shadow: inset 0 -3px #0002, 0 3px 8px #0006;
  pointer-events: none;
  transition: translate 0.3s cubic-bezier(0.3, 0.9, 0.4, 1), border-radius 0.3s;
  animation: var(--cutting);
}

.piece.left {
  --outward: -1;
  --offset: calc(var(--cut) / -2 - var(--piece-width));
  border-radius: var(--left-corners);
}

.piece.right {
  --outward: 1;
  --offset: calc(var(--cut) / 2);
  border-radius: var(--right-corners);
}

.piece.placed {
  --drop: calc(var(--piece-height) + var(--thread-height));
}

.piece.held {
  z-index: 2;
  translate: calc(var(--x) - 50%) calc(var(--y) - 50%);
  box-shadow: 0 12px 24px #0009;
  transition: none;
}

/* A twin sends a wave along the word. */
:global(.triumphant) .piece.placed {
  animation: var(--cutting), cheer 0.55s calc(0.3s + var(--cell) * 0.1s) 2;
}

.raised {
  fill: var(--ink);
}

.flat {
  fill: none;
  stroke: var(--ink);
  opacity: 0.45;
}

text {
  fill: var(--tint);
  font-size: 14px;
  font-weight: 600;
  text-anchor: middle;
  dominant-baseline: central;
}

.piece.trace {
  --ink: var(--tint);
  background: color-mix(in srgb, var(--tint) 14%, transparent);
  box-shadow: none;
  opacity: 0.65;
  animation: none;
}

.trace text {
  display: none;
}

.threads {
  display: block;
  width: 100%;
  height: var(--thread-height);
}

.threads path {
  fill: none;
  stroke: var(--tint);
  stroke-width: 2.5;
  vector-effect: non-scaling-stroke;
  transition: d 0.3s;
  animation: appear 0.5s;
}

/* Each letter starts whole, and then springs apart. */
@keyframes cut {
  0% { transform: translateX(calc(var(--outward) * var(--cut) / -2)); box-shadow: none }
  50% { transform: translateX(calc(var(--outward) * var(--cut))) }
}

@keyframes appear {
  from { opacity: 0 }
}

@keyframes cheer {
  40% { transform: translateY(-12%); box-shadow: 0 0 1.75rem var(--tint) }
}
