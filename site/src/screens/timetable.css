.fires { display: grid; grid-template-columns: repeat(auto-fill, minmax(min(21rem, 100%), 1fr)); align-items: start; gap: 1.2rem }

section { margin: 0; padding: 0; border: 0; break-inside: avoid }
h2 { margin-block: 0 0.4rem; break-after: avoid }

.entry { padding-inline-start: 0.55rem; border-inline-start: 5px solid var(--dish); overflow-wrap: anywhere; print-color-adjust: exact }
.entry span { white-space: nowrap }

/* The columns are the same from one fire to the next. */
.fire :global(table) { table-layout: fixed; width: 100% }
.fire :global(thead th:first-child) { width: 33% }
.fire :global(:is(td, th):first-child) { min-width: 0; padding-inline-end: 0 }

@media print {
  .fires { grid-template-columns: repeat(2, minmax(0, 1fr)) }
}
