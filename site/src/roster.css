.roster > div { display: grid; grid-template-columns: 1fr 1fr; gap: 4px; }

.member {
  display: grid;
  grid-template-columns: 34px auto;
  gap: 0 7px;
  align-content: center;
  justify-content: start;
  height: 45px;
  padding: 0 10px 0 3px;
  border: 2px solid transparent;
  border-radius: 23px;
  line-height: 1.2;
  white-space: nowrap;
}

.member:disabled { opacity: 1; color: inherit; cursor: default; }
.member[aria-pressed="true"] { border-color: var(--coat); background: #fffdf7; }
.member :global(svg) { grid-row: span 2; width: 34px; height: 34px; }

.who { font-size: 14px; }
.who small { color: var(--faded); font-size: 12px; }
.state { color: #a5230e; font-size: 12px; font-weight: 600; }
.ready { color: #14603f; }
.ashore { color: var(--faded); }

@media (max-width: 1240px) {
  .roster { flex-basis: 100%; }
  .roster h2 { display: none; }
  .roster > div { grid-template-columns: repeat(4, auto); justify-content: center; }
}

@media (max-width: 700px), (max-height: 520px), (orientation: portrait) and (max-width: 860px) and (max-height: 1000px) {
  .roster > div { grid-template-columns: repeat(4, 1fr); gap: 0; }
  .member { grid-template-columns: 26px auto; gap: 0 3px; height: 38px; padding: 0 4px 0 2px; }
  .member :global(svg) { width: 26px; height: 26px; align-self: center; }
  .who { font-size: 12px; }
  .who small span { display: none; }
  .state { font-size: 11px; }
}

@media (orientation: portrait) and (max-height: 780px) {
  .member { height: 34px; line-height: 1.1; }
}

@media (max-width: 389px) {
  .member { grid-template-columns: 20px auto; }
  .member :global(svg) { width: 20px; height: 20px; }
}

@media (max-width: 359px), (orientation: landscape) and (max-height: 520px) {
  .roster > div { grid-template-columns: 1fr 1fr; }
}
