.pin-tag {
  position: absolute;
  top: 0;
  right: 0;
  display: flex;
  align-items: center;
  gap: 0.3em;
  padding: 0.3em 0.7em;
  border-radius: 0 0 0 8px;
  background: var(--gold);
  color: var(--ink);
  font-size: clamp(11px, 2.3cqw, 15px);
  font-weight: 600;
}
