.piles { display: flex; gap: 14px; justify-content: center; min-width: 0; }
.pile { min-width: 0; }
.pile > div { display: flex; gap: 6px; }

.rock {
  position: relative;
  display: grid;
  gap: 0;
  place-items: center;
  place-content: center;
  width: 96px;
  min-width: 0;
  height: 94px;
  padding: 2px;
  border: 2px solid var(--line);
  border-radius: var(--radius);
  background: #fffdf7;
  line-height: 1.2;
  text-align: center;
  transition: translate 0.15s, border-color 0.15s;
}

.rock[aria-pressed="true"] {
  border-color: var(--ink);
  box-shadow: 0 3px 0 var(--ink);
  translate: 0 -3px;
}

.rock:disabled { background: none; opacity: 0.6; }
.rock:disabled svg { opacity: 0.4; }
.rock svg { width: 36px; height: 36px; }
.rock strong { font-size: 14px; }
.rock small { color: var(--faded); font-size: 11px; line-height: 1.1; }
.left { position: absolute; top: 4px; right: 6px; font-size: 13px; }

@media (max-width: 960px), (max-height: 520px), (orientation: portrait) and (max-height: 780px) {
  .piles { --picture: 24px; --detail: 11px; gap: 10px; }

  /* With two piles, a button may be so narrow that its last line wraps. */
  .piles:has(.pile + .pile) { --picture: 16px; --detail: 22px; }

  /* A lone button is narrower than its pile's heading. */
  .pile:has(.rock:only-child) { flex: none; }

  .pile > div { gap: 3px; }
  .rock { flex: 0 1 auto; grid-template-rows: auto auto auto var(--detail); width: 84px; height: auto; padding: 1px 0 2px; border-radius: 8px; }
  .rock:disabled { opacity: 0.8; }
  .rock svg { width: var(--picture); height: var(--picture); }
  .rock strong { font-size: 11px; line-height: 1; }
  .rock small { align-self: start; font-size: 10px; }
  .left { top: 1px; right: 3px; font-size: 11px; }
}

@media (max-height: 520px), (orientation: portrait) and (max-height: 780px) {
  .piles { --picture: 16px; gap: 6px; }
}

@media (orientation: landscape) and (max-height: 520px) {
  .piles { flex-direction: column; gap: 4px; }
}
