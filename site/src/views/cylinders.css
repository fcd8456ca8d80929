.cylinders { display: grid; grid-template-columns: repeat(2, minmax(0, 1fr)); gap: 0.35rem 0.6rem }
.timing { display: flex; align-items: center; gap: 0.3rem }
.timing input { flex: 1; width: 0; min-width: 0; min-height: 1.9rem; height: 1.9rem; padding: 0 0.2rem 0 0.5rem }
.timing button { flex: none; width: 3rem; color: var(--side) }

.order { gap: 0.3rem }
.order :global(li) { gap: 0; padding: 0.2rem 0.35rem 0.2rem 0.1rem }

/* A typed angle can bring the line in the middle of a press, which mustn't move the buttons below. */
.room-for-ties { min-height: 3lh }
