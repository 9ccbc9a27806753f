.rules { display: grid; gap: 1.75rem; padding-block: 0.5rem }
section { display: grid; grid-template-columns: minmax(0, 1fr); gap: 0.6rem; outline: none }
.abbreviations { display: flex; flex-wrap: wrap; gap: 0.4rem; margin: 0; padding: 0; list-style: none }

.abbreviations li {
  display: flex;
  align-items: center;
  margin: 0;
  padding-inline-start: 0.7rem;
  border-radius: var(--radius);
  background: var(--muted);
}

form { display: grid; grid-template-columns: minmax(0, 2fr) minmax(0, 1fr) auto; gap: 0.6rem; align-items: end }
form button { align-self: end }
.accents { display: grid; grid-template-columns: repeat(auto-fill, minmax(15rem, 1fr)); gap: 0.5rem 1rem }
.accents > :last-child { grid-column: 1 / -1 }
.sample { margin-inline-start: 0.3em; letter-spacing: 0.2em }
