.controls {
  position: sticky;
  inset-block: 0;
  z-index: 2;
  display: flex;
  flex-wrap: wrap;
  align-items: center;
  gap: 0.5rem 0.75rem;
  margin-block: -0.5rem;
  padding-block: 0.6rem;
  background: var(--background);
}

.controls > button { min-width: 10.5rem; height: 2.75rem; font-size: 1rem; font-weight: 600 }
.primary { background: var(--orange); color: var(--background) }
.primary:hover { background: var(--gold) }

.runs { min-height: 2.75rem }
.runs button { height: auto }

.story { flex: 1 1 18rem; margin: 0 0 0 0.5rem; color: var(--muted-foreground) }
.story b { color: var(--foreground) }

.waiting { flex: 1 1 100%; margin: 0 }

.pedal {
  --label-width: 2.5rem;
  --amount-width: 2.5rem;
  display: grid;
  flex: 0 1 24rem;
  grid-template-columns: 1fr auto;
  align-items: center;
  gap: 0.75rem;
}

@media (max-width: 40rem) {
  .controls > button { flex: 1 1 40%; min-width: 0 }
  .runs { flex: 1 1 100%; order: 1; min-height: 2.25rem }
  .runs button { flex: 1 }
  .pedal, .waiting { order: 2 }
}

/* The bar scrolls away where it would cover over a third of the screen. On a touch screen, one row is
   4rem high, two are 7.25rem and three are 10.5rem. Where it can, it keeps to one row instead. */
@media (max-height: 22.5rem) {
  .story { display: none }

  @media (width > 60rem) {
    .pedal { flex: 1 1 16rem; max-width: 24rem }
  }
}

@media (max-height: 12rem), (max-width: 40rem) and (max-height: 21.75rem) {
  .controls { position: static }
}

@media (max-width: 60rem) and (max-height: 21.75rem), (max-width: 40rem) and (max-height: 31.5rem) {
  .controls:has(.pedal) { position: static }
}
