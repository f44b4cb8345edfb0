.key {
  display: flex;
  flex-direction: column;
  gap: 1rem;
  padding: 2rem 1.25rem 0 0;
  color: var(--muted-foreground);
  font-size: 0.78rem;
}
.key ul { display: grid; gap: 0.4rem; margin: 0; padding: 0; list-style: none }
.key li { display: flex; align-items: center; gap: 0.5rem; margin: 0 }
.key p { margin: 0 }
.key .lines-key { margin: auto 0 0.6rem }
.sample { flex: none; width: 1.4rem }
.sample:not(.cap) { height: 0.85rem }

.area { padding-top: 1.6rem; border-radius: 10px 10px 0 0; transition: background 0.3s }
.area.is-cut { background: var(--spotlight) }

.tower {
  position: relative;
  display: flex;
  flex-direction: column-reverse;
  align-items: center;
  height: clamp(13rem, 100vh - 37.5rem, 24rem);
  border-bottom: 1px solid var(--input);
}
.tower > div { flex: none; width: min(62%, 6rem); transition: height 0.6s ease 0.45s, bottom 0.4s }

/* The area that's cut falls first, and the others follow it. */
.is-cut .tower > div { transition-delay: 0s }

.block {
  display: grid;
  place-content: center;
  overflow: hidden;
  background: var(--color);
  box-shadow: inset 0 1px var(--card);
  color: var(--on-color);
  font-size: 0.7rem;
}
.block span { position: relative; line-height: 1 }

.given { border: 2px dotted var(--foreground) }
.block .given { position: absolute; inset: 0 0 auto }

.removed { position: relative; outline: 1px dashed var(--muted-foreground); outline-offset: -1px }
.removed.is-empty { outline: none }
.added { position: relative }
.removed span, .added span {
  position: absolute;
  bottom: 100%;
  left: 50%;
  z-index: 2;
  translate: -50% -2px;
  padding: 0 0.3rem;
  border-radius: 4px;
  background: var(--foreground);
  color: var(--card);
  font-size: 0.7rem;
  font-weight: 600;
}
.added span { background: var(--success) }

.overflow {
  background: var(--hatching);
  pointer-events: none;
}
.cap { border-top: 2px solid var(--over) }
.tower > .overflow { position: absolute; width: min(82%, 7.5rem) }
.tower > .block { position: relative }
.tower > .cap { position: absolute; width: 100% }

.caption {
  display: grid;
  justify-items: center;
  padding: 0.5rem 0 0.75rem;
  text-align: center;
  line-height: 1.3;
}
.caption > :global(*) { max-width: 100%; overflow-wrap: anywhere }
.caption strong { font-size: 0.82rem }
.caption small { margin-bottom: 0.25rem; color: var(--muted-foreground); font-size: 0.7rem }
.caption :global(.badge) { padding-inline: 0.35rem; font-size: 0.68rem }
.total { font-size: 0.95rem }

@media screen and (max-width: 40rem) {
  .key { gap: 0.3rem; padding: 0 0 0.4rem; font-size: 0.72rem }
  .key ul { display: flex; gap: 0.9rem }
  .lines-key, .block span, .caption small { display: none }
  .key + .area { grid-column: 2 }
  .tower { height: 11rem }
  .removed span, .added span { padding-inline: 2px }
  .caption strong, .removed span, .added span { font-size: 0.58rem; letter-spacing: -0.03em }
  .caption strong { min-height: 2lh; align-content: center; font-weight: 400 }
  .caption :global(.badge) {
    display: block;
    width: 94%;
    height: auto;
    padding: 1px;
    font-size: 0.6rem;
    line-height: 1.2;
    white-space: normal;
  }
  .total { font-size: 0.7rem; font-weight: 700 }
}

:global(.is-still) .tower > div { transition: none }
@media (prefers-reduced-motion: reduce) { .tower > div { transition: none } }
