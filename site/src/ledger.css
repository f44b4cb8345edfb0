.ledger > li { align-items: baseline; padding-block: 0.6rem }
.ledger small { margin-top: 0.25rem; font-size: 0.8rem; font-weight: 400; line-height: 1.35 }
.ledger > .sum { border-top: 3px double var(--foreground); font-size: 1rem; font-weight: 700 }
.link { text-align: start; white-space: normal }
