.shelf {
  display: flex;
  flex-wrap: wrap;
  align-items: center;
  gap: 0.4rem;
}

button {
  flex: none;
  border-color: var(--border);
  border-radius: 2rem;
  padding-inline: 0.85rem;
  background: var(--card);
}

button:hover { border-color: var(--gold) }

button[aria-pressed="true"] {
  background: var(--foreground);
  color: var(--background);
}

span { display: flex; flex: none; max-width: 100% }

/* A long name is cut short, so that its cross stays on a phone's screen. */
span > [aria-pressed] { display: block; flex: 0 1 auto; min-width: 0; overflow: hidden; text-overflow: ellipsis; white-space: nowrap }

.scrap { padding: 0; background: none; color: var(--muted-foreground) }

p { margin: 0; font-size: 0.88rem }
