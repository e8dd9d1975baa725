.printout { display: none }
h2 { font: 700 1.8rem var(--serif) }
h3 { margin-top: 1.5rem; font: 700 1.3rem var(--serif); break-after: avoid }
p { margin: 0.15rem 0 }
.excerpt { font-family: var(--serif) }

.printed {
  display: grid;
  grid-template-columns: 11rem 1fr;
  gap: 1rem;
  padding-block: 0.6rem;
  border-top: 1px solid var(--border);
  break-inside: avoid;
}

@media print {
  .printout { display: block }
}
