.submerged { opacity: 0.7; }
.wake { fill: rgb(255 255 255 / 0.45); }

.ripple { fill: none; stroke: #fff; stroke-width: 4; opacity: 0; animation: spread 1.3s ease-out; }
.drop { fill: #eefcff; opacity: 0; animation: spray 0.65s ease-out; }

@keyframes spread {
  from { opacity: 0.9; transform: scale(0.3); }
}

@keyframes spray {
  from { opacity: 1; transform: scale(0.2); }
  55% { opacity: 1; transform: none; }
  to { transform: scale(1.25, 0.7); }
}
