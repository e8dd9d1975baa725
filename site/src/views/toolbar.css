header {
  display: flex;
  gap: 0.35rem;
  align-items: center;
  padding: 0.5rem 0.75rem;
  border-bottom: 1px solid var(--border);
  background: var(--paper);
}

header > button { flex: none }
img { width: 1.6rem }

h1 {
  margin: 0;
  overflow: hidden;
  font: 700 1.25rem/1.5 var(--serif);
  text-overflow: ellipsis;
  white-space: nowrap;
}

.rename { margin-inline-end: auto; color: var(--muted-foreground) }

@media (width < 32rem) {
  header { gap: 0; padding-inline: 0.4rem }
  img { display: none }
  h1 { font-size: 1.05rem }
}
