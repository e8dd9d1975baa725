.events > li:has(.rounds) { flex-wrap: wrap }
.events > li:has(.rounds) > div { flex: 1 1 9rem }

.rounds {
  display: grid;
  flex: 1 0 100%;
  grid-template-columns: repeat(auto-fill, minmax(9.5rem, 1fr));
  gap: 0.3rem 0.5rem;
  margin: 0;
  padding: 0;
  list-style: none;
}

.day { display: flex; gap: 0.5rem; justify-content: start; width: 100%; font-size: 0.85rem }
.day b { min-width: 1.5em; color: var(--muted-foreground); text-align: end }
