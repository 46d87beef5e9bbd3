@import "stet/look";

@palette { color: #c8452b; gray: warm }

:root {
  /* The heights are in this face, and have to fit half_width and half_depth in camera.stet. */
  --font-heading: "Iowan Old Style", "Palatino Linotype", Palatino, Georgia, serif;
  --radius: 12px;
  --paper: #fbf4e4;
  --line: #e2d5b8;
  --ink: #1d3341;
  --faded: #5b6870;
  --sea: #23708f;
}

/* Each walker has one color, for their coat, their route and their place in the roster. */
.pip { --coat: #ffc629; }
.gran { --coat: #9a63c7; }
.mom { --coat: #e8553c; }
.uncle { --coat: #2c7d58; }

body { background: var(--paper); }

.game {
  display: grid;
  grid-template: auto minmax(300px, 1fr) auto auto / minmax(0, 1fr);
  min-height: 100dvh;
  background: var(--paper);
  color: var(--ink);
}

.stage { position: relative; overflow: hidden; }

dialog { background: var(--paper); color: var(--ink); }
dialog h2 { font: 700 24px/1.2 var(--font-heading); }
dialog > header { display: flex; align-items: center; justify-content: space-between; }

/* The small headings over the controls. */
.dock h2 {
  margin: 0 0 7px;
  color: var(--faded);
  font: 600 11px/1 var(--font-sans);
  letter-spacing: 0.07em;
  text-transform: uppercase;
  white-space: nowrap;
}

@media (orientation: portrait) {
  .game { grid-template-rows: auto minmax(400px, 1fr) auto auto; }
}

@media (orientation: portrait) and (max-height: 780px) {
  .game { grid-template-rows: auto minmax(300px, 1fr) auto auto; }
}

@media (max-height: 520px), (orientation: portrait) and (max-height: 780px) {
  .dock h2 { margin-bottom: 4px; font-size: 10px; }
}

@media (prefers-reduced-motion: reduce) {
  .stage * { animation: none !important; transition: none !important; }
}
