@import "stet/look";

@palette { color: #3d4796; gray: warm }

:root {
  --font-heading: "Iowan Old Style", "Palatino Linotype", Palatino, Georgia, serif;
  --paper: light-dark(#f7f2e8, #11131f);
  --sheet: light-dark(#fffdf8, #1b1e30);
  --ink: #1c2140;
  --chalk: #f6f1e6;
  --faint-chalk: #b4b9d6;
  --gold: #ffd66e;
  --pale-gold: light-dark(#fff3cf, #322d22);
  --deep-gold: light-dark(#a87300, #ffd66e);
  --dim-text: light-dark(#736e65, #858aa3);
  --key-edge: light-dark(#8d93bd, #6a719f);
  --key-face: light-dark(#fff, #2c3362);
  --key-hover: light-dark(#eef0ff, #3a4280);
  --key-text: light-dark(var(--ink), var(--chalk));
}

html,
body {
  background: var(--paper);
}

h2 {
  font-family: var(--font-heading);
}

/* Two rows of pieces. Every size follows from --pitch, the width of a cell and the space round it. */
.weave {
  --piece-width: calc(var(--pitch) * 0.36);
  --piece-height: calc(var(--piece-width) * 2.5);
  --cut: calc(var(--pitch) * 0.04);
  --thread-height: max(3.5rem, var(--pitch) * 0.55);
  --corner: calc(var(--pitch) * 0.11);
  --left-corners: var(--corner) 3px 3px var(--corner);
  --right-corners: 3px var(--corner) var(--corner) 3px;
  width: calc(var(--pitch) * var(--cells));
  margin-inline: auto;
  user-select: none;
}

/* Each letter of the starting word has a color, which its two columns keep wherever they go. */
.tint-0 { --tint: #ffb59e }
.tint-1 { --tint: #ffdf8e }
.tint-2 { --tint: #8fdcc9 }
.tint-3 { --tint: #a9c6ff }
.tint-4 { --tint: #e2b6f5 }
.tint-5 { --tint: #cbe591 }

@media (prefers-reduced-motion: reduce) {
  * {
    animation: none !important;
    transition: none !important;
  }
}
