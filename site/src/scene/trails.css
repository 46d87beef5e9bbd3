.trail { fill: none; stroke-linecap: round; stroke-dasharray: 5 9; animation: appear 0.6s; }
.casing { stroke: rgb(255 255 255 / 0.7); stroke-width: 6; }
.line { stroke: var(--coat); stroke-width: 3.5; }

.next-step { fill: none; stroke: var(--coat); stroke-width: 2.5; }

@keyframes appear {
  from { opacity: 0; }
}
