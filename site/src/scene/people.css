.pip { --legs: #35506b; --boots: #d63b2a; --skin: #eab48c; }
.gran { --legs: #8c7f86; --boots: #40343f; --skin: #f0c6a4; --hair: #f1eff2; --trim: #f4d9e6; }
.mom { --legs: #2d4f7c; --boots: #21313f; --skin: #dca077; --hair: #46291d; }
.uncle { --legs: #5c4636; --boots: #2c231d; --skin: #e8b48e; --hair: #9c5424; --trim: #33495a; }

.figure, .portrait { stroke-linecap: round; stroke-linejoin: round; }
.shadow { fill: rgb(20 30 40 / 0.22); }
.halo { fill: var(--coat); opacity: 0.3; }

.coat, .skin, .hair, .trim { stroke: rgb(40 25 20 / 0.55); stroke-width: 1; }
.coat { fill: var(--coat); }
.skin { fill: var(--skin); }
.hair { fill: var(--hair); }
.trim { fill: var(--trim); }
.cheek { fill: rgb(220 80 60 / 0.3); }

.leg, .boot, .sleeve, .stripes, .buttons, .glasses, .face { fill: none; }
.leg { stroke: var(--legs); stroke-width: 5.5; }
.boot { stroke: var(--boots); stroke-width: 6; }
.sleeve { stroke: color-mix(in srgb, var(--coat), #000 14%); stroke-width: 5.5; }
.stripes { stroke: #fbf4e4; stroke-width: 3; }
.buttons { stroke: #7a5200; stroke-width: 2.2; }
.glasses { stroke: #5a4660; stroke-width: 0.8; }
.face { stroke: #33221c; stroke-width: 1.4; }
