.dials { container-type: inline-size; display: grid; grid-template-columns: 2.1fr 1fr 1fr; gap: 0.5rem 1rem }
.dial { display: grid; align-content: start; grid-template-columns: minmax(0, 1fr); gap: 0.25rem; min-width: 0; text-align: center }
.face { overflow: hidden; border-radius: 8px; cursor: grab; touch-action: none; user-select: none }
.reading :is(b, strong) { font-size: min(1.25rem, 3.8cqw) }
.face:active { cursor: grabbing }
.readings { display: grid; grid-auto-flow: column; grid-auto-columns: minmax(0, 1fr) }
.widest strong { color: #ff8f84 }
.widest.snug strong { color: #7ff0b0 }

/* A phone has to show the model and all of its dials at once. */
@media (width < 520px) {
  .dials { grid-template-columns: 1fr 1fr }
  .reading :is(b, strong) { font-size: 1.05rem }
  .face { width: 100px; margin: auto }
  .latitude { grid-column: 1 / -1; grid-template-columns: subgrid; align-items: center; column-gap: 1rem }
  .latitude .face { grid-row: 1 / 3; width: 100% }
}
