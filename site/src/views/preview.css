.preview { display: grid; gap: 1rem; grid-template-columns: minmax(0, 1fr) }

.phone {
  overflow: hidden;
  border: 0.45rem solid light-dark(#1d2723, #3d4742);
  border-radius: 2rem;
  background: var(--card);
}

.phone::before {
  content: "";
  display: block;
  width: 30%;
  height: 0.8rem;
  margin: -1px auto 0;
  border-radius: 0 0 0.7rem 0.7rem;
  background: light-dark(#1d2723, #3d4742);
}

.chooser { display: flex; gap: 0.25rem; padding: 0.5rem; border-bottom: 1px solid var(--border) }
.chooser select { flex: 1; min-width: 0; border-color: transparent; font-weight: 600; text-align: center }
.screen { min-height: 12.5rem; padding: 1rem 1.75rem 1.25rem 0.85rem }

.bubble {
  width: fit-content;
  padding: 0.65rem 0.9rem;
  border-radius: 1.1rem 1.1rem 1.1rem 0.25rem;
  background: var(--muted);
  font-size: 0.97rem;
  line-height: 1.55;
  overflow-wrap: anywhere;
  white-space: pre-wrap;
}

.unchanged { margin-top: 0.6rem; color: var(--muted-foreground); font-size: 0.85rem }
.badge { background: var(--encoding-wash); color: var(--foreground) }
.parts, .reasons { display: grid; gap: 0.3rem; margin: 0; padding: 0; font-size: 0.85rem; list-style: none }
li { margin: 0 }

.parts li {
  display: grid;
  grid-template-columns: 1fr 5rem;
  align-items: center;
  font-variant-numeric: tabular-nums;
  text-align: end;
}

.meter { display: flex; height: 0.85rem; overflow: hidden; border-radius: 3px; background: var(--muted) }
.lost { background: repeating-linear-gradient(135deg, var(--muted-foreground) 0 1.5px, transparent 0 3.5px) }
.used { background: var(--encoding) }
.reasons { color: var(--muted-foreground) }
.sum { display: flex; justify-content: space-between; padding-top: 0.75rem; border-top: 1px solid var(--border) }

@media (min-width: 64rem) {
  .preview {
    position: sticky;
    top: 4.6rem;
    grid-area: 1 / 2 / span 3;
    grid-auto-rows: max-content;
    max-height: calc(100dvh - 5.2rem);
    overflow-y: auto;
  }
}
