.schedule { display: grid; grid-template-columns: 1fr 1.5fr 1fr; gap: 0.5rem; align-items: end }
.schedule :is(input, select) { width: 100%; min-width: 0 }
