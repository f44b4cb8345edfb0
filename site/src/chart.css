.scroller { overflow-x: auto }
.scroller, .printout {
  print-color-adjust: exact;
  --label-width: 11.5rem;
  --area-width: 5rem;
}
.chart {
  padding-bottom: 1rem;
  min-width: calc(var(--label-width) + var(--areas) * var(--area-width));
}

.band {
  display: grid;
  grid-template-columns: var(--label-width) repeat(var(--areas), minmax(0, 1fr));
}

.label { position: sticky; left: 0; z-index: 3; grid-area: 1 / 1; background: var(--card) }

.key {
  display: flex;
  flex-direction: column;
  gap: 1rem;
  padding: 2rem 1.25rem 0 0;
  color: var(--muted-foreground);
  font-size: 0.78rem;
}
.key ul { display: grid; gap: 0.4rem; margin: 0; padding: 0; list-style: none }
.key li { display: flex; align-items: center; gap: 0.5rem; margin: 0 }
.key p { margin: 0 }
.key .lines-key { margin: auto 0 0.6rem }
.sample { flex: none; width: 1.4rem }
.sample:not(.cap) { height: 0.85rem }

/* The towers */

.area { padding-top: 1.6rem; border-radius: 10px 10px 0 0; transition: background 0.3s }
.area.is-cut, .spotlight { background: var(--spotlight) }

.tower {
  position: relative;
  display: flex;
  flex-direction: column-reverse;
  align-items: center;
  height: clamp(13rem, 100vh - 37.5rem, 24rem);
  border-bottom: 1px solid var(--input);
}
.tower > div { flex: none; width: min(62%, 6rem); transition: height 0.6s ease 0.45s, bottom 0.4s }

/* The area that's cut falls first, and the others follow it. */
.is-cut .tower > div { transition-delay: 0s }

.block {
  display: grid;
  place-content: center;
  overflow: hidden;
  background: var(--color);
  box-shadow: inset 0 1px var(--card);
  color: var(--on-color);
  font-size: 0.7rem;
}
.block span { position: relative; line-height: 1 }

.given { border: 2px dotted var(--foreground) }
.block .given { position: absolute; inset: 0 0 auto }

.removed { position: relative; outline: 1px dashed var(--muted-foreground); outline-offset: -1px }
.removed.is-empty { outline: none }
.added { position: relative }
.removed span, .added span {
  position: absolute;
  bottom: 100%;
  left: 50%;
  z-index: 2;
  translate: -50% -2px;
  padding: 0 0.3rem;
  border-radius: 4px;
  background: var(--foreground);
  color: var(--card);
  font-size: 0.7rem;
  font-weight: 600;
}
.added span { background: var(--success) }

.overflow {
  background: var(--hatching);
  pointer-events: none;
}
.cap { border-top: 2px solid var(--over) }
.tower > .overflow { position: absolute; width: min(82%, 7.5rem) }
.tower > .block { position: relative }
.tower > .cap { position: absolute; width: 100% }

.caption {
  display: grid;
  justify-items: center;
  padding: 0.5rem 0 0.75rem;
  text-align: center;
  line-height: 1.3;
}
.caption > * { max-width: 100%; overflow-wrap: anywhere }
.caption strong { font-size: 0.82rem }
.caption small { margin-bottom: 0.25rem; color: var(--muted-foreground); font-size: 0.7rem }
.caption :global(.badge) { padding-inline: 0.35rem; font-size: 0.68rem }
.total { font-size: 0.95rem }

/* The districts' lines */

.territory { border-top: 1px solid color-mix(in srgb, var(--border) 60%, transparent) }
.territory .label {
  display: flex;
  align-items: center;
  gap: 0.45rem;
  min-height: 1.65rem;
  padding: 0.15rem 0.5rem 0.15rem 0;
  font-size: 0.8rem;
}
.name:hover { text-decoration: underline }
.name {
  display: block;
  flex: 1;
  min-height: 0;
  font: inherit;
  line-height: 1.15;
  text-align: start;
  overflow-wrap: anywhere;
  white-space: normal;
}
.rate { color: var(--muted-foreground) }
.is-trimmed .label, .is-raised .label { font-weight: 700 }
.is-trimmed .rate { color: var(--destructive) }
.is-raised .rate { color: var(--success) }

.rank {
  flex: none;
  width: 1.15rem;
  border-radius: 4px;
  background: var(--color);
  color: var(--on-color);
  font-size: 0.7rem;
  font-weight: 600;
  text-align: center;
}

.spotlight, .line, .stop { grid-row: 1; grid-column: calc(var(--from) + 2) / span var(--span, 1) }
.line {
  align-self: center;
  height: 2px;
  margin-inline: calc(50% / var(--span));
  background: var(--color);
}
.line.comes-in { margin-inline-start: 0 }
.line.goes-on { margin-inline-end: 0 }
.is-trimmed .line, .is-raised .line { height: 5px }

.stop {
  position: relative;
  place-self: center;
  width: 10px;
  height: 10px;
  border-radius: 50%;
  background: var(--color);
  transition: scale 0.3s;
}
.is-trimmed .stop, .is-raised .stop { scale: 1.5 }
.is-trimmed .is-origin { border: 2.5px solid var(--color); background: var(--card); scale: 1.9 }

.pulse {
  position: absolute;
  inset: 0;
  border-radius: 50%;
  background: var(--color);
  opacity: 0;
  animation: pulse 0.9s ease-out calc(var(--distance) * 0.2s);
}
@keyframes pulse { from { opacity: 0.8 } to { scale: 3 } }

/* A phone has no room for a column of labels, so each goes above its band. */
@media screen and (max-width: 40rem) {
  .scroller { --label-width: 0rem; --area-width: 2.6rem; container-type: inline-size }
  .label { grid-column: 1 / -1; width: 100cqw; background: none }
  .key { gap: 0.3rem; padding: 0 0 0.4rem; font-size: 0.72rem }
  .key ul { display: flex; gap: 0.9rem }
  .lines-key, .block span, .caption small { display: none }
  .key + .area { grid-column: 2 }
  .tower { height: 11rem }
  .removed span, .added span { padding-inline: 2px }
  .caption strong, .removed span, .added span { font-size: 0.58rem; letter-spacing: -0.03em }
  .caption strong { min-height: 2lh; align-content: center; font-weight: 400 }
  .caption :global(.badge) {
    display: block;
    width: 94%;
    height: auto;
    padding: 1px;
    font-size: 0.6rem;
    line-height: 1.2;
    white-space: normal;
  }
  .total { font-size: 0.7rem; font-weight: 700 }
  .territory { grid-template-rows: auto 1.2rem }
  .territory .label { min-height: 1.4rem; font-size: 0.75rem }
  .line, .stop { grid-row: 2 }
  .spotlight { grid-row: 1 / 3 }
}

/* On paper, the printout takes the place of the chart that scrolls. */
.printout { display: none; container-type: inline-size }
.printout > div { display: none }
@container (width < 40rem) { .printout > .paper-narrow { display: block } }
@container (40rem <= width < 55rem) { .printout > .paper-medium { display: block } }
@container (55rem <= width) { .printout > .paper-wide { display: block } }
@media print {
  .printout { display: block }
  .scroller:has(+ .printout), .pulse { display: none }
  .printout .chart { min-width: 0 }

  /* The first strip may break between its lines, so as not to leave the first sheet blank. */
  .band, .chart + .chart { break-inside: avoid }
}

.is-still .tower > div, .is-still .stop { transition: none }

@media (prefers-reduced-motion: reduce) {
  .tower > div, .stop { transition: none }
  .pulse { animation: none }
}
