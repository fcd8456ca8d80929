.stage {
  display: grid;
  overflow: hidden;
  border-radius: 1rem;
  background: var(--card);
}

.scene { position: relative }

.readings { display: flex; gap: 1.5rem; margin: 0; padding: 0.8rem 1.1rem 0 }
.dashboard { position: absolute; top: 0 }

dt { color: inherit; font-size: 0.7rem; letter-spacing: 0.08em; text-transform: uppercase; opacity: 0.8 }
dd { margin: 0; font-size: clamp(1rem, 1.7vw, 1.3rem); font-weight: 600; font-variant-numeric: tabular-nums; white-space: nowrap }

/* The bar is full when it's time to shift. */
.revs { width: 6em; box-shadow: inset 0 -3px #fff3 }
.revs span { display: block; height: 3px; background: var(--gold) }

.listener { display: flex; flex-direction: column }
.setback { --amount-width: 2.5rem; padding: 0.3rem 1.1rem 0.7rem }

.key { display: flex; justify-content: center; gap: 1rem; margin: 0; font-size: 0.75rem }
.key :last-child { color: var(--gold) }

@media (min-width: 46rem) {
  .stage { grid-template-columns: minmax(0, 1fr) min(22rem, 38%) }
}
