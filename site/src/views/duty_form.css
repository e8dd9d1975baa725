.duty-dialog { width: 50rem; max-width: calc(100vw - 1rem) }
form { max-width: none }
.fields { display: grid; grid-template-columns: minmax(0, 4fr) minmax(0, 5fr); gap: 1rem }
label > mark { justify-self: start; padding-inline: 0.35em; white-space: nowrap }
.allowance, .trigger { display: grid; gap: 0.4rem; align-items: end }
.allowance { grid-template-columns: 4rem 3fr 2fr }
.trigger:has(input) { grid-template-columns: 9rem 1fr }
label { grid-template-columns: minmax(0, 1fr) }
input, select { width: 100%; min-width: 0 }

.taken { display: flex; flex-wrap: wrap; gap: 0.5rem 1rem; align-items: center }
.taken p { flex: 1 1 16rem; margin: 0 }

.outcome {
  padding: 0.7rem 0.9rem;
  border-radius: 0.5rem;
  background: var(--desk);
  font-weight: 600;
}

@media (width < 44rem) {
  .fields { grid-template-columns: minmax(0, 1fr) }
}
