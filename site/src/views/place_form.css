fieldset { display: grid; grid-template-columns: repeat(auto-fit, minmax(10rem, 1fr)); gap: 0.75rem; align-items: end }
fieldset label { grid-template-columns: minmax(0, 1fr); overflow-wrap: anywhere }
legend { color: var(--muted-foreground); font-weight: 600 }

/* Save stays in reach while a long form scrolls. */
footer { position: sticky; bottom: -1.5rem; margin-block: -0.75rem; padding-block: 0.75rem; background: var(--card) }
input, p { scroll-margin-bottom: 4rem }
