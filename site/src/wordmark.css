/* Each width is a whole number of screen pixels for each of the art's 69. */
.wordmark {
  display: block;
  width: 345px;
  shape-rendering: crispEdges;
}

.paint-red, .paint-blue { fill: var(--paint) }

@media (max-width: 52rem), (max-height: 30rem) {
  .wordmark { width: 207px; max-width: 100% }
}
