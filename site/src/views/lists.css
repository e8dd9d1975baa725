.parties {
  display: grid;
  grid-template-columns: repeat(auto-fit, minmax(10rem, 1fr));
  gap: 0.75rem;
}

.summary {
  display: flex;
  flex-direction: column;
  gap: 0.15rem;
  align-items: stretch;
  padding: 0.85rem 1rem;
  border: 1px solid var(--border);
  border-radius: 0.6rem;
  background: var(--paper);
  text-align: start;
}

.summary:hover { border-color: var(--primary-text) }

.summary[aria-pressed="true"] {
  border-color: var(--primary-text);
  box-shadow: 0 0 0 1px var(--primary-text);
}

.who, .move, .tally { color: var(--muted-foreground) }
.next { color: var(--tone); font: 700 clamp(1.1rem, 2vw, 1.5rem)/1.25 var(--serif) }
.what { overflow: hidden; text-overflow: ellipsis; white-space: nowrap }
.tally { margin-top: auto; padding-top: 0.3rem; text-wrap: balance }
.reminder { margin: 0.75rem 0 0; color: var(--soon) }
.party h2 { margin: 1.6rem 0 0.6rem; font: 700 1.35rem var(--serif) }
ol { display: grid; gap: 0.6rem; margin: 0; padding: 0; list-style: none }
.fold { justify-self: start; margin-block: 0.1rem 0.3rem; font-size: 0.85rem }
