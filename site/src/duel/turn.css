/* The height is fixed, so that nothing below it jumps as the aim moves. */
.turn {
  display: flex;
  align-items: center;
  gap: 0.75rem;
  height: 6.25rem;
  padding-block: 0;
  box-shadow: inset 8px 0 0 var(--paint);
  padding-inline-start: 1.375rem;
}

.turn > div { flex: 1 }

.turn p { font-size: 0.875rem }
