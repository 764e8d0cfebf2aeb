.title {
  position: absolute;
  inset: auto 4vw max(1rem, 42% - 16rem) auto;
  display: grid;
  gap: 1.1rem;
  width: min(31rem, 92vw);
  max-height: calc(100% - 2rem);
  padding: 2rem;
  overflow: auto;
  border: 1px solid rgb(214 232 248 / 0.12);
  border-radius: 1rem;
  background: rgb(3 8 20 / 0.86);
}

h1 { font-size: clamp(1.7rem, min(5vw, 8vh), 3.4rem); line-height: 1.02 }

h2 { font: 1.9rem/1.1 var(--font-heading) }

.lead { margin: 0; font: 1.15rem/1.4 var(--font-heading) }

.instructions { display: grid; gap: 0.55rem; margin: 0; padding: 0; list-style: none }
.instructions li { padding-left: 0.75rem; border-left: 2px solid var(--mark) }
.instructions b { color: var(--mark) }

.called { --mark: var(--called) }
.resting { --mark: var(--resting) }
.food { --mark: var(--plankton) }
.lit { --mark: var(--blood) }

.segmented { width: fit-content }

@media (max-width: 40rem), (max-height: 32rem) {
  .title { bottom: 1rem; gap: 0.7rem; padding: 1.1rem; font-size: 0.85rem }
  .lead { font-size: 1rem }
}

/* On a phone that's held sideways, the return would otherwise be scrolled out of sight. */
@media (max-height: 32rem) {
  .has-return { width: min(42rem, 100vw - 2rem); padding-block: 1rem }
  .has-return .stack { gap: 0.6rem }
}
