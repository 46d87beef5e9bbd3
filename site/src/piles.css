.piles { display: flex; gap: 14px; justify-content: center; min-width: 0; }
.pile { min-width: 0; }
.pile > div { display: flex; gap: 6px; }

.rock {
  position: relative;
  display: grid;
  gap: 0;
  place-items: center;
  place-content: center;
  width: 96px;
  min-width: 0;
  height: 94px;
  padding: 2px;
  border: 2px solid var(--line);
  border-radius: var(--radius);
  background: #fffdf7;
  line-height: 1.2;
  text-align: center;
  transition: translate 0.15s, border-color 0.15s;
}

.rock[aria-pressed="true"] {
  border-color: var(--ink);
  box-shadow: 0 3px 0 var(--ink);
  translate: 0 -3px;
}

.rock:disabled { background: none; opacity: 0.6; }
.rock:disabled svg { opacity: 0.4; }
.rock svg { width: 36px; height: 36px; }
.rock strong { font-size: 14px; }
.rock small { color: var(--faded); font-size: 11px; line-height: 1.1; }
.left { position: absolute; top: 4px; right: 6px; font-size: 13px; }

@media (max-width: 960px), (max-height: 520px) {
  .piles { gap: 10px; }
  .pile > div { gap: 3px; }
  .rock { flex: 0 1 auto; width: 72px; height: 66px; }
  .rock svg { width: 30px; height: 30px; }
  .rock strong { font-size: 12px; }
  .left { top: 0; right: 3px; font-size: 11px; }

  /* There's no room for this, but a screen reader still says it. */
  .detail { position: absolute; width: 1px; height: 1px; overflow: hidden; clip-path: inset(50%); }
}

@media (orientation: portrait) and (max-height: 780px) {
  .rock { height: 50px; line-height: 1.1; }
  .rock svg { width: 20px; height: 20px; }
}

@media (orientation: landscape) and (max-height: 520px) {
  .piles { flex-direction: column; gap: 6px; }
  .rock { height: 58px; }
  .rock svg { width: 22px; height: 22px; }
}
