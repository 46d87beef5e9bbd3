.heading {
  display: flex;
  gap: 4px 28px;
  align-items: center;
  padding: 10px 24px;
}

.heading p, .heading h1 { margin: 0; }
.heading hgroup { display: grid; gap: 0; }
.heading hgroup p { color: var(--primary-text); font: italic 600 14px/1.2 var(--font-heading); }
.heading h1 { font: 700 26px/1.15 var(--font-heading); }
.tip { flex: 1; max-width: 40rem; font-size: 14.5px; line-height: 1.35; }

.gauge { flex: none; margin-left: auto; font-size: 14px; white-space: nowrap; }
.gauge div { display: flex; gap: 2px; margin-top: 3px; }
.gauge i { flex: 1; min-width: 7px; height: 12px; border-radius: 3px; background: var(--line); transition: background 0.6s; }
.gauge .covered { background: var(--sea); }
.gauge .par { box-shadow: 0 2px 0 var(--paper), 0 5px 0 var(--primary); }

.heading nav { display: flex; gap: 6px; }

.bulletin { display: flex; align-items: center; justify-content: center; background: var(--ink); }
.bulletin button { flex: none; height: 28px; min-height: 0; margin-right: 8px; padding: 0 10px; }

.dock {
  display: flex;
  flex-wrap: wrap;
  gap: 10px 32px;
  align-items: end;
  justify-content: center;
  padding: 12px 16px 14px;
}

.orders { display: grid; grid-template-columns: repeat(3, auto); gap: 6px; }
nav button, .bulletin button, .orders button:not(.call) { border: 1px solid var(--line); background: #fffdf7; }
.orders button[aria-pressed="true"], .orders button.offer { border-color: var(--ink); background: #ffe9a8; }
.call { grid-column: 1 / -1; height: 56px; font-size: 16px; font-weight: 700; }

/* Its two labels take the same room, so that nothing moves between one press and the next. */
.hint { flex: none; width: 78px; padding: 0; }
.offer { font-size: 12px; line-height: 1.1; white-space: normal; }

/* The news is taller here. */
@media (max-width: 1000px), (orientation: portrait) {
  .bulletin button { height: 40px; }
}

@media (max-width: 700px), (max-height: 520px), (orientation: portrait) and (max-width: 860px) and (max-height: 1000px) {
  .heading { display: grid; grid-template-columns: 1fr auto; gap: 2px 10px; padding: 6px 12px; }
  .heading hgroup p { font-size: 12px; }
  .heading h1 { font-size: 18px; }
  .heading nav { grid-area: 1 / 2; justify-self: end; }
  .tip { font-size: 12.5px; line-height: 1.25; }
  .gauge { font-size: 12px; }

  .dock { gap: 8px; padding: 8px 8px 10px; }
  .orders { display: flex; flex-basis: 100%; }
  .orders button { height: 42px; }
  .call { flex: 1; font-size: 15px; }
  .hint { width: 54px; }
  nav button { padding: 0; width: 36px; }
  nav span, .orders span { position: absolute; width: 1px; height: 1px; overflow: hidden; clip-path: inset(50%); }
}

/* On a short upright phone, the tide takes the place of the game's name, and the tip has a whole row. */
@media (orientation: portrait) and (max-height: 780px) {
  .heading { gap: 0 10px; padding: 4px 10px; }
  .heading hgroup p { display: none; }
  .heading nav { grid-area: 1 / 2 / 3; }
  .tip { grid-area: 3 / 1 / 4 / 3; max-width: none; padding-top: 2px; font-size: 12px; line-height: 1.2; }
  .gauge { grid-area: 2 / 1; display: flex; gap: 8px; margin-left: 0; line-height: 17px; }
  .gauge i { height: 8px; min-width: 9px; }

  .dock { gap: 4px; padding: 4px 8px 6px; }
}

@media (max-width: 359px) {
  .call :global(svg) { display: none; }
}

/* On a phone that's on its side, the controls go beside the picture. */
@media (orientation: landscape) and (max-height: 520px) {
  .game { grid-template: auto minmax(180px, 1fr) auto / minmax(0, 1fr) 236px; }
  .dock { grid-area: 1 / 2 / 4; align-content: center; gap: 6px; padding-block: 6px; }
  .orders { display: grid; grid-template-columns: repeat(3, 1fr); }
  .hint { width: auto; }
  .orders button { height: 36px; }
}
