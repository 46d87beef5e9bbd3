.trail { fill: none; stroke-linecap: round; stroke-dasharray: 5 9; animation: appear 0.6s; }
.casing { stroke: rgb(255 255 255 / 0.7); stroke-width: 6; }
.line { stroke: var(--coat); stroke-width: 3.5; }

.next-step { fill: none; stroke: var(--coat); stroke-width: 2.5; }
.dashed { stroke-dasharray: 6 6; opacity: 0.5; }

.flag { animation: appear 0.3s; }
.footing { fill: none; stroke: #ff6a52; stroke-width: 6; }
.pole { stroke: #fff; stroke-width: 3; stroke-linecap: round; }
.pennant { fill: #d63b2a; stroke: #fff; stroke-width: 1.5; stroke-linejoin: round; }

@keyframes appear {
  from { opacity: 0; }
}
