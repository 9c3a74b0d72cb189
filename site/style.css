@import "stet/look";

@palette { color: #ffcf6b; gray: warm }

:root {
  --font-heading: "Iowan Old Style", "Palatino Linotype", Palatino, Georgia, "Liberation Serif", serif;
  --font-size: 15px;
  --gold: #ffcf6b;
  --paper: #fbf3e4;
  --ink: #3a2418;
}

body { background: radial-gradient(120% 90% at 20% 0, #3b2a26, #1b1720 70%) fixed #1b1720 }
h2 { font-family: var(--font-heading); font-style: italic }
:is(main, .coach) p { margin: 0 }
canvas { display: block; width: 100%; height: auto }

/* The rooms shrink in a short window, so that their controls stay in sight. */
.page {
  display: grid;
  grid-template: auto 1fr auto / minmax(0, 1fr);
  gap: 0.75rem;
  max-width: clamp(960px, (100dvh - 385px) * 3, 1600px);
  min-height: 100dvh;
  margin: auto;
  background: none;
  padding: 0.75rem 1rem;
}

.page > header { display: flex; flex-wrap: wrap; align-items: baseline; gap: 0 1rem }
.tools { margin-left: auto }
h1 { color: var(--gold); font-size: 1.7rem; font-style: italic }

main { display: grid; grid-template-columns: repeat(2, minmax(0, 1fr)); align-content: start; gap: 1.25rem }
.pane { display: flex; flex-direction: column; gap: 0.75rem }

/* The coach sticks to the foot of the window, so a control that gets the focus has to clear it. */
main :is(button, input) { scroll-margin-bottom: 10rem }

/* A stage is a picture of a room, with a tag in its corner. */
.stage {
  position: relative;
  container-type: inline-size;
  overflow: hidden;
  border-radius: 10px;
  box-shadow: 0 6px 24px #0007;
}
.tag {
  position: absolute;
  top: 0;
  left: 0;
  max-width: 37%;
  padding: 0.3em 0.7em;
  border-radius: 0 0 8px;
  background: #15111ac0;
  color: var(--paper);
  font-size: clamp(11px, 2.3cqw, 15px);
  line-height: 1.25;
  pointer-events: none;
}
.tag b { display: block; color: var(--gold) }

.reading { line-height: 1.2; white-space: nowrap }
.reading small { display: block; color: var(--muted-foreground); font-size: 0.75rem }
.reading :is(b, strong) { font: 700 1.25rem / 1.2 var(--font-heading); font-variant-numeric: lining-nums tabular-nums }

dialog.roomy { width: 42rem }
dialog.roomy[open] { display: grid; gap: 0.9rem; grid-auto-rows: max-content }
dialog.roomy > * { margin: 0 }
dialog h2 { color: var(--gold); font-size: 1.5rem }
.toasts { --toasts-inset: auto 1rem 7rem auto }

@media (width < 860px) {
  .page { max-width: 620px }
  main { grid-template-columns: minmax(0, 1fr) }
  .toasts { --toasts-inset: auto 1rem 10rem auto }
}
