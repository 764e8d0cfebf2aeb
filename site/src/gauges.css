.gauges {
  display: flex;
  flex: 1;
  flex-wrap: wrap;
  gap: 0.25rem 1.75rem;
  margin: 0;
  font-variant-numeric: tabular-nums;
}

dd { margin: 0; line-height: 2.1rem; white-space: nowrap }

.alive { width: 11.5rem }
.alive dd { font-family: var(--font-heading); font-size: 1.9rem; font-variant-numeric: lining-nums tabular-nums }
.night { width: 11.5rem }
.loss { width: 6.25rem }

.bellies { width: 10.5rem; --fill: var(--plankton) }
.bellies.starving { --fill: var(--blood); color: var(--blood) }
.bellies dd { display: grid; grid-template-columns: 1fr 2.6em; align-items: center; gap: 0.5rem }

/* The red fifth of the track is where shrimp begin to starve. */
.bar {
  height: 0.5rem;
  overflow: hidden;
  border-radius: 1rem;
  background: linear-gradient(to right, #5a1c2e 20%, #1b2740 20%);
}

.bar span { display: block; height: 100%; background: var(--fill) }

.lead-gauge {
  position: absolute;
  top: 0.4rem;
  left: 0.75rem;
  margin: 0;
  padding: 0.25rem 0.5rem 0.1rem;
  border-radius: 0.5rem;
  background: rgb(3 8 20 / 0.8);
  font-variant-numeric: tabular-nums;
  pointer-events: none;
}

/* A piece of the line that's drawn across the sea, as its key. */
.lead-gauge dt::after {
  content: "";
  display: inline-block;
  width: 1rem;
  margin-left: 0.35rem;
  border-top: 2px solid #f496e1;
  vertical-align: middle;
}

.lead-gauge dd { line-height: 1.5rem }
.ahead { color: var(--plankton) }
.behind { color: var(--blood) }

#advice {
  display: grid;
  place-items: center;
  height: 2.75rem;
  margin: 0;
  padding: 0 1rem;
  font: italic 1.2rem/1.15 var(--font-heading);
  text-align: center;
}

#advice.urgent { color: var(--blood) }

@media (max-width: 62rem) {
  .gauges { gap: 0.25rem 0.5rem; font-size: 0.8rem }
  .lead-gauge { top: 0.1rem; left: 0.25rem; padding-top: 0.1rem; font-size: 0.75rem }
  .lead-gauge dd { line-height: 1.1rem }
  dd { line-height: 1.5rem }
  .alive, .bellies { width: 8rem }
  .alive dd { font-size: 1.3rem }
  .night { width: 9.75rem }
  .loss { width: 4.75rem }
  #advice { font-size: 1.05rem }
}
