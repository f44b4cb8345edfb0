aside { outline: none }
@media (min-width: 80rem) { aside { grid-row: span 2 } }
@media (width < 84rem) { .needs-more-room aside { grid-row: auto } }

.bar {
  position: relative;
  display: flex;
  height: 1.4rem;
  overflow: hidden;
  border-radius: 5px;
  background: var(--secondary);
}
.kept, .regained { background: var(--color) }
.regained { position: absolute; height: 100%; border: 2px dotted var(--foreground) }
.lost { background: var(--hatching); box-shadow: inset 2px 0 var(--card) }

.ledger > li { align-items: baseline; padding-block: 0.6rem }
.ledger small { margin-top: 0.25rem; font-size: 0.8rem; font-weight: 400; line-height: 1.35 }
.ledger > .sum { border-top: 3px double var(--foreground); font-size: 1rem; font-weight: 700 }
.link { text-align: start; white-space: normal }
