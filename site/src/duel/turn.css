/* Its height is fixed, so that nothing jumps as the aim moves. There's room for the longest advice. */
.turn {
  display: flex;
  align-items: safe center;
  gap: 0.75rem;
  height: 7rem;
  overflow-y: auto;
  padding-block: 0.5rem;
  border-color: var(--paint);
  background: color-mix(in srgb, var(--paint) 9%, var(--surface));
}

.turn > div { flex: 1 }

.turn p { margin-top: 0.125rem; font-size: 0.875rem }

@container (max-width: 20rem) {
  .turn { gap: 0.5rem; padding-inline: 0.625rem }
  .turn p { font-size: 0.8125rem }
  .turn button { padding-inline: 0.5rem }
}
