.greeting {
  position: absolute;
  inset: 9% 56% auto 5.5%;
  display: grid;
  gap: 2.6cqw;
  color: #5a2c14;
  font: italic 3.1cqw / 1.3 var(--font-heading);
}
.greeting h2 { margin: 0; color: #93381a; font: italic 700 5.4cqw / 1.05 var(--font-heading) }

@media (prefers-reduced-motion: no-preference) {
  .print { animation: develop 0.6s ease-out }
}
@keyframes develop { from { filter: sepia(0.8) brightness(1.5) contrast(0.6) } }

.markable { cursor: crosshair }
.print > button { position: absolute; top: 0.5rem; right: 0.5rem }

.clock { display: grid; grid-template-columns: 4.2rem 1fr auto; align-items: center; gap: 0.5rem }

.album { display: flex; flex-wrap: wrap; align-items: start; gap: 0.75rem; margin: 0; padding: 0; list-style: none }

/* Its words shift as the dials turn, and the browser mustn't scroll the page to hold them still. */
.album { overflow-anchor: none }
.album li { width: 8.4rem; margin: 0 }
.album li:not(.blank) { border-radius: 3px; background: var(--paper); color: var(--ink); font-size: 0.8rem }
.album li:nth-child(odd) { rotate: -1.2deg }
.album li:nth-child(even) { rotate: 1deg }
.thumbnail {
  display: flex;
  flex-wrap: wrap;
  justify-content: space-between;
  gap: 0.3rem 0;
  width: 100%;
  padding: 0.35rem;
  border-radius: 3px;
  color: inherit;
  font-size: inherit;
}
.height { padding: 0 0.35rem 0.35rem; line-height: 1.2 }
.pin {
  display: flex;
  align-items: center;
  justify-content: center;
  gap: 0.3rem;
  width: 100%;
  min-height: 1.9rem;
  border-radius: 0 0 3px 3px;
  background: #3a24181c;
  color: inherit;
  font-size: inherit;
  font-weight: 600;
}
.pin:hover { background: #3a241838 }
.album li.pinned { background: var(--gold) }
.pinned .pin { border: 2px solid var(--gold); background: var(--ink); color: var(--gold) }
.pinned .gap.snug { color: #0f5a2e }
.album li:has([aria-pressed="true"]) { box-shadow: 0 0 0 2px var(--background), 0 0 0 4px var(--gold) }
.gap { margin-left: auto; color: #b3352a; font-weight: 600; font-variant-numeric: tabular-nums; text-align: right }
.gap.snug { color: #17753f }
.blank {
  display: grid;
  place-items: center;
  aspect-ratio: 1.15;
  border: 1.5px dashed #ffffff30;
  border-radius: 3px;
  color: var(--muted-foreground);
  font-size: 0.8rem;
}

/* Stet's look exempts a pressed button from forced colors, which would let the album's own inks
   through. So the chosen snapshot is outlined instead. */
@media (forced-colors: active) {
  .thumbnail { forced-color-adjust: auto; background: none }
  .album li:has([aria-pressed="true"]) { outline: 3px solid Highlight; outline-offset: 2px }
}

@media (width < 520px) {
  .clock { grid-template-columns: 4.2rem 1fr }
  .clock > button { grid-column: 1 / -1 }
  .album li { width: calc((100% - 1.5rem) / 3) }
  .album li:not(.blank) { font-size: 0.7rem }
}
