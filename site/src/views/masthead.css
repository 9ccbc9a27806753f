.masthead {
  position: sticky;
  top: 0;
  z-index: 5;
  display: flex;
  align-items: center;
  gap: 0.75rem;
  padding: 0.6rem max(1.25rem, 50% - 42rem);
  background: #0d3b2e;
  color: #fff;
}

.masthead hgroup { display: block; margin-inline-end: auto }
.masthead h1 { font-size: 1.05rem; line-height: 1.25 }
.masthead hgroup p { margin: 0; font-size: 0.8rem; color: #b7d6c9 }

.logo {
  flex: none;
  width: 2.4rem;
  border-radius: 0.8rem 0.8rem 0.8rem 0.15rem;
  background: #ffd447;
  color: #0d3b2e;
  font: bold 1.7rem/2.4rem Georgia, serif;
  text-align: center;
}

.export { background: #ffffff24; color: #fff }
.export:hover { background: #ffffff38 }

/* The total stays in sight while the changes further down are switched. */
.running-total { color: #ffd447; font-size: 1.1rem; font-variant-numeric: tabular-nums; white-space: nowrap }
.ghost { color: #fff }

@media (max-width: 40rem) {
  .masthead { gap: 0.25rem; padding-inline: 0.75rem }
  .masthead h1, .running-total { font-size: 0.85rem }
  .logo { display: none }
}
