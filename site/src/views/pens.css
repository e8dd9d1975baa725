.highlighter { display: grid; gap: 0.6rem }
.pens { display: flex; flex-wrap: wrap; gap: 0.45rem }

.pen {
  border-color: transparent;
  border-radius: 2rem;
  background: var(--ink);
  color: var(--foreground);
}

.pen[aria-pressed="true"] { box-shadow: 0 0 0 2px var(--foreground) }

.words {
  max-height: 38dvh;
  margin: 0;
  padding: 0.9rem 1.1rem;
  overflow: auto;
  border: 1px solid var(--border);
  border-radius: 0.5rem;
  background: var(--paper);
  color: var(--foreground);
  font: 1.2rem/1.75 var(--serif);
  cursor: text;
  user-select: none;
}

.words span { padding-block: 0.15em }
.words span[data-pen] { background: var(--ink) }
.words span:hover { text-decoration: underline; text-underline-offset: 0.2em }
.hint { color: var(--muted-foreground) }

u { text-decoration: underline dotted var(--flag) 2px; text-underline-offset: 0.25em }
