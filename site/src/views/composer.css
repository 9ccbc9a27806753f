/* The textarea lies over an invisible copy of its text, which has the highlights and sets the height. */
.editor { position: relative }

.highlights, .editor textarea {
  box-sizing: border-box;
  min-height: 5.5rem;
  padding: 0.75rem 0.9rem;
  font: 1.1rem/1.7 var(--font-sans);
  font-kerning: none;
  font-variant-ligatures: none;
  letter-spacing: normal;
  overflow-wrap: break-word;
  white-space: pre-wrap;
}

.highlights { border: 1px solid transparent; color: transparent }

/* This gives a last, empty line its height. */
.highlights::after { content: "\200b" }

.editor textarea {
  position: absolute;
  inset: 0;
  width: 100%;
  height: 100%;
  max-height: none;
  overflow: hidden;
  background: none;
  field-sizing: fixed;
  resize: none;
}

.inserts { min-width: 0 }
.inserts button { max-width: 100% }
.inserts span { overflow: hidden; text-overflow: ellipsis }

/* Many buttons scroll, so that the message stays near the top. Half a row shows that there are more. */
@media (max-width: 40rem) {
  .inserts { max-height: 7.6rem; margin: -0.25rem; padding: 0.25rem; overflow-y: auto }
}
