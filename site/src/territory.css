.territory { border-top: 1px solid color-mix(in srgb, var(--border) 60%, transparent) }
.territory .label {
  display: flex;
  align-items: center;
  gap: 0.45rem;
  min-height: 1.65rem;
  padding: 0.15rem 0.5rem 0.15rem 0;
  font-size: 0.8rem;
}
.name:hover { text-decoration: underline }
.name {
  display: block;
  flex: 1;
  min-height: 0;
  font: inherit;
  line-height: 1.15;
  text-align: start;
  overflow-wrap: anywhere;
  white-space: normal;
}
.rate { color: var(--muted-foreground) }
.is-trimmed .label, .is-raised .label { font-weight: 700 }
.is-trimmed .rate { color: var(--destructive) }
.is-raised .rate { color: var(--success) }

.rank {
  flex: none;
  width: 1.15rem;
  border-radius: 4px;
  background: var(--color);
  color: var(--on-color);
  font-size: 0.7rem;
  font-weight: 600;
  text-align: center;
}

.spotlight, .line, .stop { grid-row: 1; grid-column: calc(var(--from) + 2) / span var(--span, 1) }
.spotlight { background: var(--spotlight) }
.line {
  align-self: center;
  height: 2px;
  margin-inline: calc(50% / var(--span));
  background: var(--color);
}
.line.comes-in { margin-inline-start: 0 }
.line.goes-on { margin-inline-end: 0 }
.is-trimmed .line, .is-raised .line { height: 5px }

.stop {
  position: relative;
  place-self: center;
  width: 10px;
  height: 10px;
  border-radius: 50%;
  background: var(--color);
  transition: scale 0.3s;
}
.is-trimmed .stop, .is-raised .stop { scale: 1.5 }
.is-trimmed .is-origin { border: 2.5px solid var(--color); background: var(--card); scale: 1.9 }

.pulse {
  position: absolute;
  inset: 0;
  border-radius: 50%;
  background: var(--color);
  opacity: 0;
  animation: pulse 0.9s ease-out calc(var(--distance) * 0.2s);
}
@keyframes pulse { from { opacity: 0.8 } to { scale: 3 } }

@media screen and (max-width: 40rem) {
  .territory { grid-template-rows: auto 1.2rem }
  .territory .label { min-height: 1.4rem; font-size: 0.75rem }
  .line, .stop { grid-row: 2 }
  .spotlight { grid-row: 1 / 3 }
}

@media print { .pulse { display: none } }

:global(.is-still) .stop { transition: none }
@media (prefers-reduced-motion: reduce) {
  .stop { transition: none }
  .pulse { animation: none }
}
