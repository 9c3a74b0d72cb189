.ending { outline: none; scroll-margin-top: 5rem }
.address {
  display: grid;
  gap: 0.3rem;
  padding: 0.7rem 1rem;
  border-radius: 6px;
  background: var(--paper);
  color: var(--ink);
  font-size: 0.88rem;
  line-height: 1.35;
}
.address > * { margin: 0 }
header { display: flex; justify-content: space-between; gap: 1rem; font-size: 1.1rem }
h2 { color: #93381a; font-size: 1.4rem; font-style: italic }
