.setup { width: min(36rem, 100vw - 1.5rem); max-width: none }

/* On a phone, the dialog has to be scrolled to reach Start. */
.at-stake {
  position: sticky;
  top: -1.125rem;
  background: var(--surface);
  box-shadow: 0 0 0 0.375rem var(--surface);
}

.pictures {
  display: grid;
  grid-template-columns: repeat(3, minmax(0, 1fr));
  gap: 0.5rem;
}

.picture {
  display: grid;
  grid-template-columns: 100%;
  align-content: start;
  gap: 0.25rem;
  padding: 0.375rem;
  border-radius: var(--radius);
  font-size: 0.875rem;
  font-weight: 600;
  text-align: center;
}

.picture:hover { background: var(--faint) }

.picture[aria-pressed="true"] {
  background: var(--foreground);
  color: var(--surface);
}

.thumbnail {
  width: 100%;
  border: 2px solid var(--line);
  border-radius: 5px;
}

.players {
  display: flex;
  flex-wrap: wrap;
  justify-content: space-between;
  gap: 0.75rem 1.5rem;
}

.players h3 { margin-bottom: 0.375rem; font-size: 0.875rem }
.players p { margin-top: 0.375rem; font-size: 0.8125rem }

footer {
  display: flex;
  flex-wrap: wrap;
  gap: 0.5rem;
}

@media (max-width: 30rem) {
  .pictures { gap: 0.125rem }
  .picture { font-size: 0.75rem }
  .players > :first-child { width: 100% }
  .players > :first-child .segmented { display: flex; flex-wrap: wrap; width: 100% }
  .players > :first-child button { flex: auto; padding-inline: 0.125rem }
}

/* With one row of pictures, the chosen one is in view along with the warning above it. */
@media (max-height: 30rem) and (min-width: 36rem) {
  .setup { width: min(42rem, 100vw - 1.5rem); padding-block: 0.625rem }
  .at-stake { top: -0.25rem }
  .pictures { grid-template-columns: repeat(6, minmax(0, 1fr)); gap: 0.125rem }
  .picture { font-size: 0.75rem }
}
