/* Nothing here may change the text's size, or the editor's highlights would drift from its caret. */
span { border-radius: 3px }

/* The shadow makes a costly character show even if it has no width. */
.tone-costly { background: var(--costly-wash); box-shadow: 0 0 0 1px var(--costly) }
.tone-extended { background: var(--extended-wash) }
.tone-changed { background: var(--basic-wash) }
.tone-field { background: var(--field-wash) }
.tone-unknown { text-decoration: underline wavy var(--costly) }

.lock-link, .lock-protected, .lock-field, .lock-spared {
  text-decoration: underline 2px var(--locked);
  text-underline-offset: 0.22em;
}

.legend {
  display: flex;
  flex-wrap: wrap;
  gap: 0.25rem 1.25rem;
  margin: 0;
  padding: 0;
  color: var(--muted-foreground);
  font-size: 0.8rem;
  list-style: none;
}

.legend li { margin: 0 }
.legend span { padding-inline: 0.2em; color: var(--foreground) }
