.result {
  display: grid;
  gap: 0.75rem;
}

.result h2 {
  color: var(--paint-text, inherit);
  font-size: 1.5rem;
}

.result p { margin-top: 0.25rem; font-size: 0.875rem }

.replay {
  display: grid;
  grid-template-columns: auto 1fr 3.5rem;
  align-items: center;
  gap: 0.625rem;
  font-size: 0.8125rem;
  font-variant-numeric: tabular-nums;
}

.replay input { min-width: 0 }

.rematch {
  display: grid;
  grid-template-columns: 1fr 1fr;
  gap: 0.5rem;
}
