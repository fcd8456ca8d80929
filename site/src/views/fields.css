.slider {
  display: grid;
  grid-template-columns: var(--label-width, 6rem) minmax(0, 1fr) var(--amount-width, 3.6rem);
  align-items: center;
  gap: 0.6rem;
  margin: 0;
  font-weight: 400;
  white-space: nowrap;
}

.slider input { width: 100%; height: 1.5rem; margin: 0; --primary: var(--side, var(--gold)); --primary-text: var(--primary) }
.slider b { font-variant-numeric: tabular-nums; text-align: end }
.slider > * { grid-area: auto }

.counter { display: flex; align-items: center; justify-content: space-between; padding: 0.3rem; border-radius: 0.8rem; background: var(--background) }
.counter output { font-size: 1.1rem; font-weight: 600 }
