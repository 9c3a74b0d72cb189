.coach {
  position: sticky;
  bottom: 0.5rem;
  display: grid;
  grid-template-columns: auto 1fr auto;
  align-items: center;
  gap: 0.4rem 1rem;
  padding: 0.5rem 0.9rem;
  border: 1px solid #ffffff20;
  border-radius: 12px;
  background: #32282f;
  box-shadow: 0 4px 20px #0008;
}
.coach.refused { border-color: #ff6f61; background: #472528 }
.clues { padding-right: 1rem; border-right: 1px solid #ffffff20; text-align: center }
.advice { line-height: 1.3 }
.actions { display: flex; flex-wrap: wrap; justify-content: end; gap: 0.4rem }
.actions > button:not(.primary, .ghost) { background: #ffffff18 }

@media (width < 860px) {
  .coach { grid-template-columns: auto 1fr; padding: 0.5rem; font-size: 0.85rem }
  .actions { grid-column: 1 / -1 }
  .actions > button { flex: auto; padding-inline: 0.4rem; font-size: 0.85rem }
  .actions > button :global(svg) { display: none }
}
