header > :first-child { flex: 1 1 15rem }
.total { display: flex; flex-wrap: wrap; align-items: baseline; gap: 0 0.75rem }

.total strong {
  font-size: 2.3rem;
  font-variant-numeric: tabular-nums;
  letter-spacing: -0.03em;
  line-height: 1.15;
}

.working { display: grid; gap: 0.2rem; color: var(--muted-foreground) }
.working label { display: flex; align-items: center; gap: 0.4rem; color: inherit; font: inherit }
.working input { width: 5rem; min-height: 0; padding-block: 0.15rem; color: var(--foreground) }

@media (min-width: 40rem) {
  .working { justify-items: end }
}
