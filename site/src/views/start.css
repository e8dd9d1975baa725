.start {
  display: grid;
  grid-template-columns: repeat(auto-fit, minmax(min(24rem, 100%), 1fr));
  gap: 2rem 4rem;
  align-content: center;
  align-items: center;
  max-width: 72rem;
  min-height: 100dvh;
  margin: auto;
  padding: 2rem clamp(1rem, 4vw, 3rem);
}

.pitch { display: grid; gap: 1.25rem }
.name { display: flex; gap: 0.6rem; align-items: center; font-weight: 600 }
.name img { width: 2rem }
h1 { font-size: clamp(2.3rem, 5vw, 3.6rem); line-height: 1.05; margin: 0 }
h2 { margin-top: 0; font: 700 1.5rem var(--serif) }
.lead { color: var(--muted-foreground); font-size: 1.1rem }

figure, .sheet {
  max-width: none;
  margin: 0;
  padding: 1.5rem;
  border: 1px solid var(--border);
  border-radius: 0.75rem;
  background: var(--paper);
}

figure { margin-top: 0.5rem; rotate: -1deg; box-shadow: 0 12px 30px -18px #0006 }
blockquote { margin: 0; padding: 0; border: 0; color: inherit; font: 1.35rem/1.65 var(--serif) }

figcaption {
  display: grid;
  gap: 0.25rem;
  margin-top: 1rem;
  padding-top: 0.9rem;
  border-top: 1px dashed var(--border);
}

figcaption strong {
  display: flex;
  gap: 0.4rem;
  align-items: center;
  color: var(--foreground);
  font-size: 1.1rem;
}

textarea { height: 13rem; field-sizing: fixed }
