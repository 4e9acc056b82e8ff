/* The players alternate, so each has a column. */
.history {
  display: grid;
  grid-template-columns: 1fr 1fr;
  gap: 0.375rem 0.875rem;
  margin: 0;
  font-size: 0.75rem;
  font-variant-numeric: tabular-nums;
}

li {
  display: grid;
  grid-template-columns: 1.125rem 1fr auto;
  margin: 0;
  white-space: nowrap;
}

i, b {
  color: var(--paint-text);
  font-style: normal;
  font-weight: 700;
}
