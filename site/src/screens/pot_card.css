.pot-card {
  padding: 0.9rem 1rem;
  border-top: 6px solid var(--dish);
  break-inside: avoid;
  overflow-wrap: anywhere;
  print-color-adjust: exact;
}

header { display: flex; align-items: center; justify-content: space-between; gap: 0.5rem }
h3 { margin: 0; font-size: 1.3rem }
ul { margin: 0; padding: 0; list-style: none }
li { margin: 0 }

.vessel { display: flex; align-items: center; gap: 0.9rem; margin-block: 0.4rem 0.7rem }
.servings { font-size: 1.2rem }

.lines li {
  display: flex;
  flex-wrap: wrap;
  align-items: baseline;
  justify-content: end;
  column-gap: 0.5rem;
  padding-block: 0.3rem;
  border-top: 1px dotted var(--input);
}

.lines span { margin-inline-end: auto }
