.toolbox, .balance {
  display: grid;
  gap: 0.75rem;
}

.tools, .steps {
  display: grid;
  grid-auto-flow: column;
  grid-auto-columns: 1fr;
  gap: 0.375rem;
}

.tools { gap: 0 }

.tools button {
  display: grid;
  justify-items: center;
  gap: 0.25rem;
  padding: 0.5rem 0 0.375rem;
  border-radius: 8px;
  font-size: 0.75rem;
}

.tools button :global(svg) { width: 1.375rem; height: 1.375rem }
.tools button:hover { background: var(--faint) }

.tools button[aria-pressed="true"] {
  background: var(--foreground);
  color: var(--surface);
}

.balance b { color: var(--paint-text) }
.balance p { font-size: 0.875rem }
