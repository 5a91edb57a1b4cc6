.paste { max-width: none; gap: 0.75rem; }

textarea {
  field-sizing: fixed;
  height: 8.5rem;
  font: 0.85rem/1.6 ui-monospace, monospace;
}

.problems, .set-aside { margin: 0.5rem 0 0; font-size: 0.9rem; overflow-wrap: anywhere; }
