.slider { display: flex; align-items: center; gap: 2px }
.track { flex: 1; width: 0; min-width: 0 }
button { flex: none; touch-action: manipulation }
