.lump { stroke: var(--edge); stroke-width: 1.5; stroke-linejoin: round; }
.side { fill: var(--side); }
.top { fill: var(--top); }

.boulder { --top: #a3aab8; --side: #636b7e; --edge: #39404f; }
.cobble { --top: #ece4d4; --side: #b0a48f; --edge: #62584a; }
.slab { --top: #eab08a; --side: #b9744e; --edge: #6e3f27; }

.sunken { opacity: 0.3; }

.foam { fill: rgb(255 255 255 / 0.3); stroke: rgb(255 255 255 / 0.75); stroke-width: 2; }
.beached { fill: rgb(90 60 20 / 0.2); stroke: none; }

/* A height is picked by half_width and half_depth in camera.stet, so at every size it has to fit
   within them. test/pointing.py checks that it does. */
.clearance {
  fill: #232a36;
  font: 700 17px var(--font-heading);
  text-anchor: middle;
  dominant-baseline: central;
}

.doomed { fill: #a5230e; }

@media (orientation: portrait), (max-height: 520px) {
  .clearance { font-size: 23px; }
}

/* Here a number is larger than its stone's top, so it needs a pale edge. */
@media (orientation: portrait) and (max-height: 780px) {
  .clearance { font-size: 31px; stroke: var(--paper); stroke-width: 5; stroke-linejoin: round; paint-order: stroke; }
}
