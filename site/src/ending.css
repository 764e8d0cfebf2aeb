.ending {
  display: grid;
  grid-template-columns: minmax(0, 1fr);
  gap: 1.25rem;
  max-width: calc(1200px + 2rem);
  margin: 0 auto;
  padding: 2rem 1rem 4rem;
}

h1 { font-size: clamp(1.9rem, 5vw, 3.4rem); line-height: 1.1; outline: none }

.verdict { margin: 0.4rem 0 0; font: italic 1.2rem/1.35 var(--font-heading) }

.summary { display: flex; flex-wrap: wrap; align-items: end; justify-content: space-between; gap: 1rem }
.summary dl { display: flex; flex-wrap: wrap; gap: 0.5rem 2rem; margin: 0 }
.summary dd { margin: 0; font-size: 1.15rem }

.unsaved { width: 100%; margin: 0; color: var(--blood) }

figure { margin: 0; border-radius: 0.75rem; outline: 1px solid var(--border); overflow: hidden }
canvas { display: block; width: 100%; height: auto }

figcaption { display: flex; flex-wrap: wrap; justify-content: center; gap: 0.25rem 1.5rem; padding: 0 1rem 1rem }

.key::before {
  content: "";
  display: inline-block;
  width: 0.7em;
  height: 0.7em;
  margin-right: 0.45em;
  border-radius: 50%;
  background: var(--mark);
}

.called { --mark: var(--called) }
.resting { --mark: var(--resting) }
.lit { --mark: linear-gradient(to right, #1c5f80 50%, #4a5288 50%) }
.food { --mark: var(--plankton) }
.alive { --mark: #78f0eb }
.eaten { --mark: var(--blood) }
.unfed { --mark: var(--famine) }
