header {
  display: flex;
  justify-content: space-between;
}

header label {
  display: flex;
  align-items: center;
  gap: 0.5rem;
  font-weight: normal;
}

.muted { margin-top: 0.25rem; font-size: 0.8125rem }

ul {
  margin: 0.375rem -0.5rem -0.375rem;
  padding: 0;
  list-style: none;
}

li { margin: 0 }

li button {
  display: grid;
  grid-template-columns: 1.875rem 1fr auto;
  align-items: center;
  width: 100%;
  min-height: 1.875rem;
  padding: 0 0.5rem;
  border-radius: 6px;
  font-size: 0.875rem;
  text-align: start;
}

li button:hover, li button[aria-pressed="true"] { background: var(--faint) }

li i {
  width: 1.3125rem;
  border-radius: 50%;
  background: color-mix(in srgb, var(--paint) 78%, black);
  color: white;
  font: bold 0.75rem / 1.3125rem var(--font-sans);
  text-align: center;
}

li b {
  color: var(--paint-text);
  font-variant-numeric: tabular-nums;
}
