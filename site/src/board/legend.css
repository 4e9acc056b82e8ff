.legend {
  display: flex;
  flex-wrap: wrap;
  gap: 0 0.625rem;
  font-size: 0.8125rem;
}

span {
  display: flex;
  align-items: center;
  gap: 0.3125rem;
}

i {
  width: 0.5rem;
  height: 0.5rem;
  background: var(--paint);
}

i.paint-blue { rotate: 45deg }
i.neutral { width: 0.625rem; height: 0.25rem; background: #757575 }
