/* There's room for the longest advice, so that nothing below it jumps as the aim moves. */
.turn {
  display: flex;
  align-items: center;
  gap: 0.75rem;
  min-height: 7rem;
  padding-block: 0.5rem;
  border-color: var(--paint);
  background: color-mix(in srgb, var(--paint) 9%, var(--surface));
}

.turn > div { flex: 1 }

.turn p { margin-top: 0.125rem; font-size: 0.875rem }
