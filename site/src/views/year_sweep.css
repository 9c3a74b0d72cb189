.player { display: grid; grid-template-columns: auto 1fr auto; align-items: center; gap: 0.75rem }

/* The slider lies unseen over the strip, which shows its position. */
.strip { position: relative; overflow: hidden; border-radius: 6px }
.strip input { position: absolute; inset: 0; width: 100%; height: 100%; opacity: 0; cursor: ew-resize }
.strip:has(:focus-visible) { outline: 2px solid var(--gold); outline-offset: 2px }

@media (width < 520px) {
  .player { grid-template-columns: auto 1fr }
  .strip { grid-area: 2 / 1 / auto / -1 }
  .total { text-align: right }
}
