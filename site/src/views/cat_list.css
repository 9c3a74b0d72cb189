.cards { padding: 0; list-style: none }
.entry { margin: 0; padding-bottom: 6px }
a {
  display: grid;
  grid-template-columns: 5.5rem 1fr auto;
  align-items: center;
  gap: 0 0.6rem;
  min-height: 58px;
  padding: 0.25rem 0.75rem 0.25rem 0.25rem;
  border-radius: 4px;
  background: var(--paper);
  color: var(--ink);
  line-height: 1.25;
  text-decoration: none;

  /* A card that gets the focus has to clear the footer. */
  scroll-margin-bottom: 5rem;
}
.words { display: grid }
small { color: inherit }

/* A phone has no Escape key, and the end of the list can be a long way down. */
footer { position: sticky; bottom: 0; padding-block: 0.75rem; background: inherit }

@media (width < 520px) {
  a { grid-template-columns: 4.5rem 1fr; align-content: center }
  a :global(canvas) { grid-row: span 2 }
}
