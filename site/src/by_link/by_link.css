/* It's as wide as a desk, so that the header stays where it is. */
.duels {
  width: var(--desk-width);
  outline: none;
}

.duels > * { max-width: 36rem; margin-inline: auto }
.duels p { margin-top: 0.25rem }

ul { margin-block: 0; padding: 0; list-style: none }
li { margin: 0 }
.duel { padding-bottom: 0.625rem }

.duel > .tile {
  display: flex;
  align-items: center;
  gap: 0.75rem;
  padding: 0 1rem 0 0;
}

.duel > .to-play {
  border-color: var(--paint);
  background: color-mix(in srgb, var(--paint) 9%, var(--surface));
}

.plain {
  flex: 1;
  display: grid;
  grid-template: auto auto / 5.5rem 1fr;
  gap: 0.125rem 1rem;
  padding: 0.5rem;
  text-align: start;
}

.plain strong { align-self: end; font-size: 1.125rem }
.plain:hover strong { text-decoration: underline }
.plain span { align-self: start; font-size: 0.875rem }
.plain b { color: var(--paint-text) }

.thumbnail {
  grid-row: span 2;
  width: 100%;
  border: 2px solid var(--line);
  border-radius: 5px;
}
