@import "stet/look";

@palette { color: #23395b; gray: warm }

:root {
  --serif: "Iowan Old Style", Charter, Georgia, "Liberation Serif", serif;
  --font-heading: var(--serif);
  --desk: light-dark(#f3efe6, #161513);
  --paper: light-dark(#fffefb, #211f1c);
  --late: light-dark(#b3261e, #ff9d94);
  --soon: light-dark(#8f5200, #f3bd63);
  --flag: light-dark(#b02a5b, #ff9dbf);
  --met: light-dark(#1f6b3f, #86d6a4);
}

body { background: var(--desk); overflow-wrap: break-word }

/* Each pen's color is the same wherever it shows. */
[data-pen="party"] { --ink: light-dark(#c4e2ff, #24496e) }
[data-pen="action"] { --ink: light-dark(#ffee99, #5a4d12) }
[data-pen="allowance"] { --ink: light-dark(#ffcfdf, #6b2c44) }
[data-pen="trigger"] { --ink: light-dark(#c3f0d1, #1f5636) }

[data-standing="overdue"] { --tone: var(--late) }
[data-standing="soon"] { --tone: var(--soon) }
[data-standing="later"] { --tone: var(--primary-text) }
[data-standing="undated"], [data-standing="not_needed"] { --tone: var(--muted-foreground) }
[data-standing="done"] { --tone: var(--met) }

mark {
  padding: 0.08em 0.1em;
  border-radius: 0.25em 0.4em 0.2em 0.45em;
  background: var(--ink);
  color: var(--foreground);
  box-decoration-break: clone;
}

footer > .remove { margin-inline-end: auto }

.panel {
  display: grid;
  grid-template-columns: minmax(0, 1fr);
  gap: 0.75rem;
  padding: 1rem;
  border: 1px solid var(--border);
  border-radius: 0.6rem;
  background: var(--paper);
}

.panel > header { display: flex; gap: 1rem; align-items: center; justify-content: space-between }
.panel :is(h2, p) { margin: 0 }
.panel h2 { font: 700 1.35rem var(--serif) }
.panel li :is(strong, small) { white-space: normal }
.panel li > button { flex: none }

@media print {
  body { background: none }
}
