.sheet {
  stroke: rgb(255 255 255 / 0.09);
  stroke-width: 1;
  transition: fill 0.9s, stroke 0.9s, stroke-width 0.9s;
}

.shoreline {
  stroke: rgb(255 255 255 / 0.8);
  stroke-width: 7;
  paint-order: stroke;
}

/* A height is picked by half_width and half_depth in camera.stet, so at every size it has to fit
   within them. test/pointing.py checks that it does. */
.sounding {
  fill: rgb(255 255 255 / 0.8);
  font: italic 16px var(--font-heading);
  text-anchor: middle;
  dominant-baseline: central;
}

.shallow { fill: #0d4552; }
.dry { fill: #6b4a1c; font-weight: 700; font-style: normal; stroke: #efdba9; stroke-width: 7; stroke-linejoin: round; paint-order: stroke; }
.doomed { fill: #b3321c; }

@media (orientation: portrait), (max-height: 520px) {
  .sounding { font-size: 24px; }
}

/* The picture is smaller here, and its numbers mustn't be. */
@media (orientation: portrait) and (max-height: 780px) {
  .sounding { font-size: 31px; }
}
