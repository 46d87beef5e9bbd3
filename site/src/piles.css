.piles { display: flex; gap: 14px; justify-content: center; }
.pile > div { display: flex; gap: 6px; }

.rock {
  position: relative;
  display: grid;
  gap: 0;
  place-items: center;
  place-content: center;
  width: 94px;
  height: 88px;
  padding: 2px;
  border: 2px solid var(--line);
  border-radius: var(--radius);
  background: #fffdf7;
  line-height: 1.2;
  text-align: center;
  transition: translate 0.15s, border-color 0.15s;
}

.rock[aria-pressed="true"] {
  border-color: var(--ink);
  box-shadow: 0 3px 0 var(--ink);
  translate: 0 -3px;
}

.rock:disabled { background: none; opacity: 0.6; }
.rock:disabled svg { opacity: 0.4; }
.rock svg { width: 42px; height: 42px; }
.rock strong { font-size: 14px; }
.rock small { color: var(--faded); font-size: 11px; }
.left { position: absolute; top: 4px; right: 6px; font-size: 13px; }

@media (max-width: 700px), (max-height: 520px) {
  .piles { gap: 10px; }
  .pile { flex: 0 1 auto; min-width: 0; }
  .pile > div { gap: 3px; }
  .rock { flex: 0 1 auto; width: 72px; min-width: 0; height: 68px; }
  .rock svg { width: 30px; height: 30px; }
  .rock strong { font-size: 12px; }
  .rock small { font-size: 10px; line-height: 1; }
  .left { top: 1px; right: 3px; font-size: 11px; }
  .range { display: none; }
}
