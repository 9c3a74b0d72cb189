h2 { outline: none }
dl { display: grid; grid-template-columns: auto 1fr; gap: 0.6rem 1rem }
dt { color: var(--gold); font: italic 700 1.1rem / 1.35 var(--font-heading) }
dt, dd { margin: 0 }

@media (width < 520px) {
  dl { grid-template-columns: 1fr; gap: 0.3rem }
}
