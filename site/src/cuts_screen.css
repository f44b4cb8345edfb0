section { outline: none }
.controls { display: flex; flex-wrap: wrap; align-items: center; gap: 0.5rem 1rem }
.buttons { display: flex; align-self: start; gap: 0.4rem; margin-left: auto }

.timeline {
  display: flex;
  flex: 1 1 20rem;
  flex-wrap: wrap;
  row-gap: 0.35rem;
  margin: 0;
  padding: 0;
  list-style: none;
}
.timeline li { display: flex; align-items: center; margin: 0; --track: var(--border) }
.timeline .is-reached { --track: var(--primary-text) }
.timeline li + li::before {
  content: "";
  flex: none;
  width: 0.8rem;
  border-top: 2px solid var(--track);
}
.timeline button {
  flex: 0 1 auto;
  border: 1px solid var(--track);
  border-radius: 1rem;
  box-shadow: none;
  overflow-wrap: anywhere;
  white-space: normal;
}
.timeline [aria-current="step"] { background: var(--primary); color: var(--primary-foreground) }

@media print { .buttons { display: none } }
