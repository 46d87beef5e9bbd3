@import "stet/look";

@palette { color: #c8452b; gray: warm }

:root {
  --font-heading: "Iowan Old Style", "Palatino Linotype", Palatino, Georgia, serif;
  --radius: 12px;
  --paper: #fbf4e4;
  --ink: #1d3341;
}

.game {
  display: grid;
  height: 100dvh;
  background: var(--paper);
  color: var(--ink);
}

.stage { position: relative; overflow: hidden; }
