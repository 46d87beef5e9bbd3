.ending {
  position: absolute;
  top: 50%;
  left: 50%;
  display: grid;
  gap: 8px;
  width: min(24rem, 100% - 32px);
  padding: 22px 24px;
  border-radius: 20px;
  background: var(--paper);
  box-shadow: 0 14px 40px rgb(10 35 55 / 0.45);
  text-align: center;
  translate: -50% -50%;
  animation: surface 0.45s ease-out;
}

.award { font-size: 42px; line-height: 1; }
h2 { margin: 0; font: 700 28px/1.2 var(--font-heading); }
p { margin: 0; }
footer { display: flex; gap: 8px; justify-content: center; margin-top: 8px; }

@media (max-width: 420px), (max-height: 520px) {
  .ending { padding-inline: 8px; }
  footer { gap: 5px; }
  footer button { padding-inline: 8px; font-size: 14px; }
}

/* On a phone that's on its side, the picture may be only 180px high. */
@media (max-height: 520px) {
  .ending { gap: 4px; padding: 10px 16px; font-size: 14px; }
  .award { font-size: 26px; }
  h2 { font-size: 20px; }
  footer { margin-top: 2px; }
}

@keyframes surface {
  from { opacity: 0; transform: translateY(24px); }
}
