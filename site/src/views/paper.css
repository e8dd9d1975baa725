.paper {
  max-width: 48rem;
  margin: auto;
  padding: 1.25rem clamp(0.25rem, 1.2vw, 1.25rem) 2rem;
  border: 1px solid var(--border);
  border-radius: 0.25rem;
  background: var(--paper);
  box-shadow: 0 10px 30px -20px #0007;
}

.clause {
  display: grid;
  grid-template-columns: minmax(2rem, auto) minmax(0, 1fr) 2rem;
  gap: 0.3rem 0.4rem;
  align-items: baseline;
  padding: 0.45rem 0.5rem;
  border-radius: 0.4rem;
  scroll-margin: 5rem;
}

.marker { color: var(--muted-foreground); font-size: 0.85rem; font-weight: 600 }
.wording { margin: 0; font: 1.08rem/1.6 var(--serif) }
.heading { margin-top: 0.6rem; padding-bottom: 0.15rem }
.heading .wording { font-size: 1.2rem; font-weight: 700 }

.add { align-self: start; color: var(--muted-foreground) }
.heading:not(:hover, :focus-within) .add { opacity: 0 }
.notes { display: flex; flex-wrap: wrap; grid-column: 2 / -1; gap: 0.35rem }
.notes:empty { display: none }

.note {
  max-width: 100%;
  border-radius: 1rem;
  background: none;
  box-shadow: none;
  color: var(--muted-foreground);
  font-weight: 400;
}

.note span { overflow: hidden; text-overflow: ellipsis; white-space: nowrap }
.clause:focus { outline: 2px solid var(--ring) }

header {
  display: flex;
  flex-wrap: wrap;
  gap: 0.6rem;
  align-items: center;
  justify-content: space-between;
  margin-inline: 0.5rem;
  padding-bottom: 0.9rem;
  border-bottom: 1px solid var(--border);
}

.legend { display: flex; flex-wrap: wrap; gap: 0.3rem; font-size: 0.8rem }
.legend span { padding: 0.15rem 0.5rem; border-radius: 0.3rem; background: var(--ink) }
.spotted { display: flex; align-items: center; border: 1px dashed var(--flag); border-radius: 1rem }
.spotted button { border-radius: 1rem; color: var(--flag) }
.offer { flex-shrink: 1; height: auto; white-space: normal }
