/* The table of rates is so wide that its figures would be cut off beside the explanation. So the
   panels stay stacked up to 80rem, or up to 84rem if the table has a column for bill rounding. */
@media (width < 80rem) { .beside.results { grid-template-columns: minmax(0, 1fr) } }
@media (width < 84rem) { .beside.has-bill-rounding { grid-template-columns: minmax(0, 1fr) } }

/* Where it's beside the tables, the explanation runs down beside both. */
@media (width >= 80rem) { .results > :global(aside) { grid-row: span 2 } }
