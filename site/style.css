@import "stet/look";

@palette { color: #0b7355; gray: warm }

/* Each color means one thing throughout the page. A view's own styles are beside it in src/views. */
:root {
  --radius: 10px;
  --paper: light-dark(#f5f1e8, #151412);
  --basic: light-dark(#17916b, #3fbf94);
  --basic-wash: light-dark(#cdeedd, #16453a);
  --costly: light-dark(#dd4b28, #f07a5a);
  --costly-wash: light-dark(#ffd3c4, #6b2a1a);
  --extended-wash: light-dark(#ffe792, #5e4b0d);
  --field-wash: light-dark(#dbe7fb, #23385c);
  --locked: light-dark(#2f5fc0, #8fb4ff);
  scroll-padding-top: 5rem;
}

html, body { background: var(--paper) }

h2, h3, p { margin-block: 0 }

main {
  display: grid;
  grid-template-columns: minmax(0, 1fr);
  gap: 1rem;
  align-items: start;
  max-width: 86.5rem;
  margin-inline: auto;
  padding: 1rem 1.25rem 1.5rem;
}

@media (min-width: 64rem) {
  main { grid-template: auto auto 1fr / minmax(0, 1fr) 21rem }
}

.is-basic { --encoding: var(--basic); --encoding-wash: var(--basic-wash) }
.is-unicode { --encoding: var(--costly); --encoding-wash: var(--costly-wash) }

.panel {
  display: grid;
  grid-template-columns: minmax(0, 1fr);
  gap: 0.75rem;
  padding: 1rem 1.25rem;
  border: 1px solid var(--border);
  border-radius: 1rem;
  background: var(--card);
}

.panel tr { --row-background: var(--card) }
.panel thead th { background: var(--card) }

.panel > header {
  display: flex;
  flex-wrap: wrap;
  align-items: center;
  justify-content: space-between;
  gap: 0.5rem 1rem;
}

.panel > header h2, .panel > header h2 label {
  color: var(--muted-foreground);
  font-size: 0.85rem;
  font-weight: 600;
}

.notice { max-width: 86.5rem; margin-inline: auto; padding: 1rem 1.25rem 0 }
.small-print { padding: 0 1.25rem 2.5rem; color: var(--muted-foreground); font-size: 0.85rem; text-align: center }
.alert { overflow-wrap: anywhere }

@media (max-width: 40rem) {
  main, .notice { padding-inline: 0.6rem }
  .panel { padding-inline: 0.85rem }

  /* A field's name, its two switches and its button share one row. */
  .field-table :is(th, td) { min-width: 0; padding-inline: 0.2rem }
  .field-table thead button { font-size: 0.75rem }
}
