.night-choice { width: min(24rem, 100vw - 2rem) }
.night-choice h2 { font: 1.9rem/1.1 var(--font-heading) }
.night-choice p { margin: 0 }

.nights { display: grid; grid-template-columns: auto 1fr auto; gap: 0.5rem }

#offer { display: grid; grid-template-columns: 1fr 1fr; gap: 0.6rem 1rem; margin: 0 }
#offer dd { margin: 0; font-size: 1.05rem; font-variant-numeric: tabular-nums }

.return { display: flex; flex-wrap: wrap; align-items: center; gap: 0.35rem 0.75rem; width: 100% }

@media (max-height: 32rem) {
  .night-choice .stack { gap: 0.75rem }
}
