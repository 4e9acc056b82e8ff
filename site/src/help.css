.help { width: min(32rem, 100vw - 1.5rem); max-width: none }

/* The focus begins on this button, which would otherwise scroll a phone past the first lines. */
footer {
  position: sticky;
  bottom: 0;
  background: var(--surface);
  box-shadow: 0 0.5rem 0 1rem var(--surface);
}

.paints {
  display: grid;
  grid-template-columns: 1fr 1fr;
  gap: 1rem;
}

figure {
  display: grid;
  justify-items: center;
  align-content: start;
  gap: 0.5rem;
  margin: 0;
  text-align: center;
}

figcaption { color: inherit; font-size: 0.875rem }
figcaption b { color: var(--paint-text) }

.demo {
  width: 126px;
  outline: 2px solid var(--line);
  background: #fffaf0;
  shape-rendering: crispEdges;
}

.ink { fill: #211c33 }

.drop {
  fill: var(--paint);
  animation: pour 250ms backwards;
}

@keyframes pour { from { opacity: 0 } }

@media (prefers-reduced-motion) {
  .drop { animation: none }
}
