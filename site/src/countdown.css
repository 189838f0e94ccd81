.countdown {
  display: flex;
  align-items: center;
  gap: .25rem;
  margin-inline-start: auto;
  color: var(--primary-text);
  font-weight: 700;
  font-variant-numeric: tabular-nums;
  white-space: nowrap;
}
