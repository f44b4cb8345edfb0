.printout { display: none; container-type: inline-size }
@media print { .printout { display: block } }

/* These widths are `least_rem` in the table of papers in printout.stet, which explains them. */
.printout > div { display: none }
@container (width < 40rem) { .printout > .paper-narrow { display: block } }
@container (40rem <= width < 55rem) { .printout > .paper-medium { display: block } }
@container (55rem <= width) { .printout > .paper-wide { display: block } }
