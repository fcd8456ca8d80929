main {
  display: grid;
  grid-template-columns: minmax(0, 1fr);
  gap: 1rem;
  max-width: 80rem;
  margin-inline: auto;
  padding: 1.25rem clamp(0.75rem, 2.5vw, 2rem) 2rem;
}

header {
  display: flex;
  flex-wrap: wrap;
  align-items: baseline;
  gap: 0.25rem 1.25rem;
}

h1, p { margin: 0 }
h1 { font-size: clamp(1.9rem, 4vw, 2.5rem); font-style: italic; line-height: 1.1 }
p { flex: 1 1 auto; color: var(--muted-foreground) }

footer { color: var(--muted-foreground); font-size: 0.82rem; text-align: center }
footer span { margin-inline: 0.75rem; white-space: nowrap }

.workbench { display: grid; grid-template-columns: minmax(0, 1fr); gap: 1rem }

@media (min-width: 50rem) {
  .workbench { grid-template-columns: minmax(0, 10fr) minmax(0, 7fr) }
}
