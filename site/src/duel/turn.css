/* The height is fixed, so that nothing below it jumps as the aim moves. */
.turn {
  display: flex;
  align-items: center;
  gap: 0.75rem;
  height: 6.25rem;
  padding-block: 0;
  border-color: var(--paint);
  background: color-mix(in srgb, var(--paint) 9%, var(--surface));
}

.turn > div { flex: 1 }

.turn p { font-size: 0.875rem }
