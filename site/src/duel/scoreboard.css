/* On an upright phone this is above the sheet, so an aim's figures mustn't change its layout. */
.scoreboard {
  display: grid;
  grid-template-columns: repeat(2, minmax(0, 1fr));
  gap: 0.75rem 0.5rem;
}

.player {
  display: grid;
  align-content: start;
  gap: 0.25rem;
}

.player.paint-blue { justify-items: end; text-align: end }

.player h2 {
  color: var(--paint-text);
  font-size: 0.9375rem;
}

.player h2 span { color: var(--foreground) }

.figures {
  display: flex;
  align-items: baseline;
  gap: 0.5rem;
  color: var(--paint-text);
  font-variant-numeric: tabular-nums;
}

.paint-blue .figures { flex-direction: row-reverse }

.figures strong {
  font-size: 2.75rem;
  font-weight: 800;
  line-height: 1;
}

.change { font-weight: 700; line-height: 1 }

.habit {
  color: var(--muted-foreground);
  font-size: 0.8125rem;
}

.pips {
  display: flex;
  gap: 0.25rem;
  margin-top: 0.125rem;
}

.paint-blue .pips { flex-direction: row-reverse }

.pips i {
  width: 0.75rem;
  height: 0.75rem;
  background: var(--paint);
}

.pips .spent { background: var(--faint) }

.to-play .pips i:nth-last-child(1 of :not(.spent)) { animation: blink 1.1s steps(1) infinite }

@keyframes blink { 60% { opacity: 0.25 } }

@media (prefers-reduced-motion) {
  .to-play .pips i:nth-last-child(1 of :not(.spent)) { animation: none }
}

.tug {
  grid-column: span 2;
  display: flex;
  justify-content: space-between;
  height: 0.875rem;
  overflow: hidden;
  border-radius: 3px;
  background: var(--faint);
}

.tug span {
  background: var(--paint);
  transition: width 120ms linear;
}

@media (max-width: 52rem), (max-height: 30rem) {
  .scoreboard { padding-block: 0.625rem; gap: 0.5rem }
  .player { gap: 0 }
  .tug { height: 0.5rem }
  .figures strong { font-size: 1.875rem }
  .habit { font-size: 0.75rem }
}
