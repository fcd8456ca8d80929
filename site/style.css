@import "stet/look";

@palette { color: #ff8a4c }

/* It's always dusk here. */
:root {
  color-scheme: dark;
  scroll-padding-top: 4.5rem;
  background: #15131f;
}

/* Here the controls that stay in sight take two rows. */
@media (max-width: 58rem) {
  :root { scroll-padding-top: 7.5rem }
}

body {
  background: var(--background);
  color: var(--foreground);
  --background: #15131f;
  --foreground: #f6ecd9;
  --card: #1f1c2c;
  --muted-foreground: #aea6bb;
  --border: #37324a;
  --secondary: #322d45;
  --muted: #322d45;
  --accent: #403a57;
  --orange: #ff8a4c;
  --teal: #5cd0c5;
  --gold: #ffd27d;
  --radius: 10px;
  --font-heading: "Iowan Old Style", "Palatino Linotype", Georgia, serif;
}

/* Each side of the engine has one color, wherever it's shown. */
.side-left { --side: var(--teal) }
.side-right { --side: var(--orange) }

.drawing {
  display: block;
  width: 100%;
  user-select: none;
}

.panel {
  display: flex;
  flex-direction: column;
  gap: 0.75rem;
  padding: 0.9rem 1.1rem 1rem;
  border-radius: 1rem;
  background: var(--card);
}

.panel > header { display: flex; flex-wrap: wrap; align-items: center; justify-content: space-between; gap: 0.4rem 1rem }
.panel > header p { flex: 1 1 18rem; margin: 0; color: var(--muted-foreground) }
.panel h2 { margin: 0; font-family: var(--font-heading); font-size: 1.4rem; font-style: italic; letter-spacing: 0 }

/* Each part of the workshop has a drawing, with its controls beside it if there's room. */
.editor { display: grid; grid-template-columns: repeat(auto-fit, minmax(min(18rem, 100%), 1fr)); align-items: start; gap: 1rem 1.5rem }
.editor > div { display: flex; flex-direction: column; gap: 0.45rem }
.editor h3 { margin: 0.4rem 0 0; color: var(--muted-foreground); font-size: 0.7rem; font-weight: 400; letter-spacing: 0.08em; text-transform: uppercase }
.hint { margin: 0; color: var(--muted-foreground); font-size: 0.82rem }

/* A cylinder's number, in its side's color. */
.cylinder-number { display: inline-grid; flex: none; place-items: center; width: 1.6rem; height: 1.6rem; border-radius: 50%; background: var(--side); color: var(--background); font-weight: 700 }
