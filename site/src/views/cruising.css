.cruising { display: flex; flex-wrap: wrap; align-items: center; gap: 0.4rem 1.5rem; margin-top: -0.25rem }
.cruising > div { display: flex; align-items: center; gap: 0.6rem; white-space: nowrap }
label { margin: 0; font-weight: 400 }

.speed { flex: 0 1 26rem; min-width: 0 }
.speed-slider { flex: 1; width: 0; min-width: 0; margin: 0; --primary: var(--gold); --primary-text: var(--primary) }
[type=number], select { width: 5rem }

/* A typed speed can bring the words in the middle of a press, which mustn't move the buttons below. */
.instead { flex: 1 1 28rem; align-content: center; min-height: 2lh; margin: 0; color: var(--gold); font-size: 0.9rem; line-height: 1.25rem }

@media (max-width: 30rem) {
  .instead { min-height: 3lh }
}
