.cards {
  display: grid;
  grid-template-columns: repeat(auto-fill, minmax(6.5rem, 1fr));
  gap: 0.6rem;
  padding: 0;
  list-style: none;
}
li { margin: 0 }
a {
  display: grid;
  justify-items: center;
  padding: 0.5rem;
  border-radius: 4px;
  background: var(--paper);
  color: var(--ink);
  text-decoration: none;
}
small { color: inherit }
