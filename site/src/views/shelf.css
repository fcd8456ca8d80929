.shelf {
  display: flex;
  flex-wrap: wrap;
  align-items: center;
  gap: 0.4rem;
}

button {
  flex: none;
  border-color: var(--border);
  border-radius: 2rem;
  padding-inline: 0.85rem;
  background: var(--card);
}

button:hover { border-color: var(--gold) }

button[aria-pressed="true"] {
  background: var(--foreground);
  color: var(--background);
}

span { display: flex; flex: none }
.scrap { padding: 0; background: none; color: var(--muted-foreground) }
