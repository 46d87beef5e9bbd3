.in-reach { fill: rgb(255 255 255 / 0.13); }

.arc, .skid, .sight { fill: none; stroke: #fff; stroke-linecap: round; }
.arc { stroke-width: 4; stroke-dasharray: 0.1 11; }
.skid { stroke-width: 12; opacity: 0.4; }
.sight { stroke-width: 2.5; stroke-dasharray: 7 6; }

.body { opacity: 0.8; }
.too-low .body { opacity: 0.4; }
.ghost-rock rect { fill: #14603f; stroke: #fff; stroke-width: 1.5; }
.too-low rect { fill: #b3321c; }

.ghost-rock text {
  fill: #fff;
  font: 700 17px var(--font-heading);
  text-anchor: middle;
  dominant-baseline: central;
}

@media (orientation: portrait), (max-height: 520px) {
  .ghost-rock text, .ghost-rock rect { scale: 1.4; }
}

@media (orientation: portrait) and (max-height: 780px) {
  .ghost-rock text, .ghost-rock rect { scale: 1.7; }
}
