.chart {
  --label-width: 11.5rem;
  --area-width: 5rem;
  padding-bottom: 1rem;
  min-width: calc(var(--label-width) + var(--areas) * var(--area-width));
  print-color-adjust: exact;
}

/* The towers and each district's line are bands, which share their columns. */
.chart :global(.band) {
  display: grid;
  grid-template-columns: var(--label-width) repeat(var(--areas), minmax(0, 1fr));
}
.chart :global(.label) {
  position: sticky;
  left: 0;
  z-index: 3;
  grid-area: 1 / 1;
  background: var(--card);
}

/* A phone has no room for a column of labels, so each goes above its band. */
@media screen and (max-width: 40rem) {
  .chart { --label-width: 0rem; --area-width: 2.6rem }
  .chart :global(.label) { grid-column: 1 / -1; width: 100cqw; background: none }
}

@media print {
  :global(.printout) .chart { min-width: 0 }

  /* The first strip may break between its lines, so as not to leave the first sheet blank. */
  .chart :global(.band), .chart + .chart { break-inside: avoid }
}
