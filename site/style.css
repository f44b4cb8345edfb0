@import "stet/look";

@palette { color: #1f4e79; gray: warm }

:root {
  --font-heading: "Iowan Old Style", Charter, Georgia, "Liberation Serif", serif;
  --background: var(--card);
  --paper: light-dark(#f6f3ec, #131211);
  --spotlight: light-dark(#fdf3d3, #37301c);
  --over: light-dark(#c4281c, #ff7a6e);
  --hatching: repeating-linear-gradient(135deg, #e5484d90 0 2px, #e5484d20 2px 6px);
}

html, body { background: var(--paper); font-variant-numeric: tabular-nums }

.page {
  display: grid;
  grid-template-columns: minmax(0, 1fr);
  gap: 0.9rem;
  max-width: 92rem;
  margin-inline: auto;
  padding: 1.1rem clamp(0.6rem, 2vw, 2rem) 2rem;
}
.page h1 { font-size: 1.8rem; line-height: 1.15; overflow-wrap: anywhere }
.page h2 { font-size: 1.35rem; line-height: 1.2; overflow-wrap: anywhere }

.masthead {
  display: flex;
  flex-wrap: wrap;
  align-items: center;
  justify-content: space-between;
  gap: 0.5rem 1rem;
  margin-bottom: -0.5rem;
}
.tools { --gap: 0.15rem }
@media (max-width: 40rem) { .tools button:not(.icon) svg { display: none } }
@media print { .tools, [role="tablist"] { display: none } }

.panels { display: grid; grid-template-columns: minmax(0, 1fr); gap: 0.9rem }

.panel {
  display: grid;
  grid-template-columns: minmax(0, 1fr);
  align-content: start;
  gap: 0.75rem;
  padding: clamp(0.75rem, 2vw, 1.1rem);
  border: 1px solid var(--border);
  border-radius: 12px;
  background: var(--card);
}

/* A district's color */

.kind-school { --hue: 255; --chroma: 0.11 }
.kind-fire { --hue: 58; --chroma: 0.13 }
.kind-park { --hue: 148; --chroma: 0.12 }
.kind-library { --hue: 310; --chroma: 0.12 }
.kind-hospital { --hue: 205; --chroma: 0.09 }
.kind-other { --hue: 80; --chroma: 0.02 }
.shade-0 { --color: oklch(0.55 var(--chroma) var(--hue)); --on-color: white }
.shade-1 { --color: oklch(0.73 var(--chroma) var(--hue)); --on-color: #14110d }
.shade-2 { --color: oklch(0.83 var(--chroma) calc(var(--hue) + 18)); --on-color: #14110d }

.swatch {
  display: inline-block;
  flex: none;
  width: 0.7rem;
  height: 0.7rem;
  margin-right: 0.45rem;
  border-radius: 3px;
  background: var(--color);
}

/* A wide panel, and the one beside it that explains it */

.beside { display: grid; grid-template-columns: minmax(0, 1fr); align-items: start; gap: 0.9rem }
@media (min-width: 68rem) {
  .beside { grid-template-columns: minmax(0, 1fr) clamp(20rem, 26vw, 24rem) }
}

.panel > *, .page h1, .page h2 { margin-block: 0 }
.panel h3 { font-family: var(--font-sans); font-size: 0.88rem; letter-spacing: 0 }
.panel > p, .panel header p { color: var(--muted-foreground); font-size: 0.88rem }
.story > p { overflow-wrap: anywhere }
.panel > h3 + p { margin-top: -0.6rem }
.page .eyebrow {
  color: var(--primary-text);
  font-size: 0.72rem;
  font-weight: 700;
  letter-spacing: 0.08em;
  text-transform: uppercase;
}

.ledger { margin: 0; padding: 0; font-size: 0.88rem; line-height: 1.25; list-style: none }
.ledger > li {
  display: flex;
  align-items: center;
  gap: 0.75rem;
  margin: 0;
  padding-block: 0.35rem;
  border-top: 1px solid var(--border);
}
.ledger > li > div { flex: 1; min-width: 0; overflow-wrap: anywhere }
.ledger small { display: block; color: var(--muted-foreground); font-size: 0.76rem }
.ledger small.success { color: var(--success) }
.ledger small.danger { color: var(--destructive) }
.ledger b { white-space: nowrap }
h3 + .ledger { margin-top: 0.4rem }

.note {
  padding: 0.7rem 0.85rem;
  border-radius: 8px;
  background: var(--spotlight);
  font-size: 0.88rem;
  overflow-wrap: anywhere;
}
.note.is-good { background: var(--success-soft) }

.panel > header {
  display: flex;
  flex-wrap: wrap;
  align-items: center;
  justify-content: space-between;
  gap: 0.5rem;
}

.totals { display: flex; flex-wrap: wrap; gap: 0.5rem }
.totals div {
  flex: 1 1 auto;
  min-width: 8rem;
  padding: 0.6rem 0.8rem;
  border-radius: 8px;
  background: var(--paper);
}
.totals dt { color: var(--muted-foreground); font-size: 0.8rem; font-weight: 400 }
.totals dd { margin: 0; font-size: 1.25rem; font-weight: 700; overflow-wrap: anywhere }

/* Tables and forms */

@media screen and (min-width: 68rem) {
  .rates, .area-totals, .areas, .districts { max-height: 42rem }
}

/* A column is as wide as its figures, so that none is cut off. The table sets its own width inline. */
.panel table { table-layout: auto; min-width: 0 !important }

/* The final rates have many columns, so their headings wrap and their cells sit closer. On a
   screen of up to 48rem the rows are cards, which need their padding to hold their labels. */
@media print, (width > 48rem) {
  .rates :is(th, td):not(:first-child) { padding-inline-start: 0.45rem }
  .rates :is(th, td):not(:last-child) { padding-inline-end: 0.45rem }
  .rates th { padding-bottom: 0.35rem; vertical-align: bottom }
  .rates th, .rates th * { white-space: normal }
  .rates th button { gap: 0; height: auto; line-height: 1.2; text-align: inherit }
  .rates th svg { flex: none; width: 0.7rem }
}

.row-link svg { width: 0.8rem; margin-left: 0.45rem; color: var(--muted-foreground) }

.covers, .below { display: block; padding-left: 1.15rem }
.covers { color: var(--muted-foreground); font-weight: 400 }

.pair { display: grid; grid-template-columns: 1fr 1fr; align-items: end; gap: 1rem }
.entry { display: grid; gap: 0.3rem }
.entry small:empty { display: none }
.delete { margin-right: auto }

/* The local rules */

.dial { display: flex; align-items: center; justify-content: space-between }
.dial b { font-size: 2rem }

.rung {
  display: grid;
  grid-template-columns: 2rem minmax(0, 1fr);
  align-items: center;
  border-radius: 8px;
  background: var(--paper);
}
.rung > b { color: var(--muted-foreground); text-align: center }
.rung ul { gap: 0.3rem; min-height: 2.9rem; margin: 0; padding: 0.4rem 0.4rem 0.4rem 0 }
.rung li { gap: 0; padding: 0.1rem 0.5rem 0.1rem 0; font-size: 0.82rem; overflow-wrap: anywhere }
