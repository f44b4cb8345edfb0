.scroller { overflow-x: auto }

/* A phone's labels are as wide as this frame, and not as the strip that scrolls in it. */
@media screen and (max-width: 40rem) { .scroller { container-type: inline-size } }

@media print { .scroller:has(+ :global(.printout)) { display: none } }
