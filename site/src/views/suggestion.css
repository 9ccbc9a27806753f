.suggestion {
  display: flex;
  flex-wrap: wrap;
  align-items: center;
  gap: 0.5rem 0.75rem;
  min-height: 4.25rem;
  padding: 0.6rem 1rem;
  border-radius: 0.75rem;
  outline: none;
  background: var(--muted);
}

.has-saving { background: light-dark(#fff3c4, #3a3010) }
.suggestion > :global(svg) { width: 1.4rem; height: 1.4rem }
p { display: grid; flex: 1 1 14rem }
strong { font-size: 1.05rem }
