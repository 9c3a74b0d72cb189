.dials { display: grid; grid-template-columns: 2.1fr 1fr 1fr; gap: 0.5rem 1rem }
.dial { display: grid; align-content: start; grid-template-columns: minmax(0, 1fr); gap: 0.25rem; min-width: 0; text-align: center }
.face { cursor: grab; touch-action: none; user-select: none }
.face:active { cursor: grabbing }

@media (width < 520px) {
  .dials { grid-template-columns: 1fr 1fr }
  .face { width: 120px; margin: auto }
  .latitude { grid-column: 1 / -1 }
  .latitude .face { width: 252px }
}
