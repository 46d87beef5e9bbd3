.building { stroke: rgb(40 25 20 / 0.55); stroke-width: 1; stroke-linejoin: round; }
.whitewash { fill: #fffaf0; }
.red { fill: #d6492f; }
.slate { fill: #4a5c6e; }
.lamp { fill: #ffd964; }
.shade { fill: rgb(20 40 20 / 0.18); stroke: none; }
.eddy { fill: rgb(255 255 255 / 0.3); stroke: rgb(255 255 255 / 0.7); stroke-width: 1.5; }

.tuft, .wavelet, .starfish, .gull { fill: none; stroke-linecap: round; stroke-linejoin: round; }
.tuft { stroke: #5f8a46; stroke-width: 2; }
.starfish { stroke: #e98a5c; stroke-width: 4; }
.wavelet { stroke: #fff; stroke-width: 2; opacity: 0.4; animation: lap 5s ease-in-out infinite; }
.gull { stroke: #fff; stroke-width: 3; animation: glide 40s linear infinite; }
.ferry { animation: arrive 2.5s ease-out; }

@keyframes lap {
  from { opacity: 0; translate: -10px 0; }
  50% { opacity: 0.5; }
  to { opacity: 0; translate: 10px 0; }
}

@keyframes glide {
  from { translate: -1100px 30px; }
  to { translate: 1100px -30px; }
}

@keyframes arrive {
  from { opacity: 0; translate: 260px 90px; }
}
