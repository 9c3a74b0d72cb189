.player { display: grid; grid-template-columns: auto 1fr auto; align-items: center; gap: 0.75rem }

/* The slider lies unseen over the strip, which shows its position. A thumb's middle stops short of
   the slider's ends, so the slider is longer than the strip by one thumb. */
.strip { --thumb: 1rem; position: relative; overflow: clip; border-radius: 6px }
.winder {
  position: absolute;
  inset: 0 calc(var(--thumb) / -2);
  width: calc(100% + var(--thumb));
  max-width: none;
  height: 100%;
  margin: 0;
  opacity: 0;
  cursor: ew-resize;
}
.winder::-webkit-slider-thumb { box-sizing: border-box; width: var(--thumb) }
.winder::-moz-range-thumb { box-sizing: border-box; width: var(--thumb) }
.strip:has(:focus-visible) { outline: 2px solid var(--gold); outline-offset: 2px }

@media (width < 520px) {
  .player { grid-template-columns: auto 1fr }
  .strip { grid-area: 2 / 1 / auto / -1 }
  .total { text-align: right }
}
