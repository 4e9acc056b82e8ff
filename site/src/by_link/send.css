.uncopied p { margin-bottom: 0.375rem; font-size: 0.875rem }

/* One click or tap selects all of it. */
code {
  display: block;
  font-size: 0.75rem;
  word-break: break-all;
  user-select: all;
}
