.glyph {
  flex: none;
  width: 1em;
  height: 1.5em;
  fill: currentColor;
}

circle:not(.raised) {
  opacity: 0.35;
}
