.entry {
  display: grid;
  grid-template-columns: 4.4rem minmax(0, 1fr);
  gap: 1rem;
  align-items: start;
  padding: 0.9rem 1rem 0.6rem;
  border: 1px solid var(--border);
  border-radius: 0.6rem;
  background: var(--paper);
}

.tile {
  display: grid;
  place-content: center;
  justify-items: center;
  height: 4.8rem;
  border-radius: 0.5rem;
  background: color-mix(in srgb, var(--tone) 10%, transparent);
  color: var(--tone);
  font-size: 0.75rem;
  font-weight: 600;
}

.tile strong { font: 700 1.9rem/1 var(--serif); font-variant-numeric: lining-nums }
[data-standing="not_needed"] time.tile { text-decoration: line-through }
.tile.blank { gap: 0.3rem; border: 1.5px dashed; background: none }
.body { display: grid; grid-template-columns: minmax(0, 1fr); gap: 0.35rem }

header {
  display: flex;
  flex-wrap: wrap;
  gap: 0.1rem 1rem;
  align-items: baseline;
  justify-content: space-between;
}

h3 { min-width: 0; margin: 0; font-size: 1rem }
p { margin: 0 }
.round { margin-inline-end: auto }
.standing { color: var(--tone); font-size: 0.82rem; font-weight: 600 }
.rule, .move { color: var(--muted-foreground) }
.caution { display: flex; gap: 0.4rem; align-items: center; color: var(--soon) }

blockquote {
  margin: 0.2rem 0 0;
  padding: 0 0 0 0.75rem;
  border-inline-start: 2px solid var(--border);
  color: var(--foreground);
  font: 0.97rem/1.55 var(--serif);
}

.cite { display: inline-block; margin-inline-end: 0.5em; font: 600 0.78rem var(--font-sans) }
.cite::first-letter { text-transform: uppercase }
.buttons { --gap: 0.15rem }

@media (width < 32rem) {
  .entry { grid-template-columns: 3.9rem minmax(0, 1fr); gap: 0.7rem; padding-inline: 0.7rem }
}
