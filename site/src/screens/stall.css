ul { margin: 0; padding: 0; list-style: none }
li { margin: 0 }
header { break-after: avoid }
.subtotal { margin-inline: auto 0.8rem; font-size: 1rem }

.tick { display: flex; align-items: center; gap: 0.7rem }
.tick input { width: 1.3rem; height: 1.3rem; flex: none }
.tick small { display: block }

.lots { display: flex; flex-wrap: wrap; gap: 0.35rem; padding-block: 0.15rem }

.lots li {
  display: flex;
  align-items: center;
  gap: 0.4rem;
  padding: 0.25rem 0.65rem;
  border-radius: 0.5rem;
  background: light-dark(#e9ebfa, #282d57);
  color: light-dark(var(--indigo), #dfe2fa);
  font-size: 0.95rem;
  font-weight: 600;
}

.lots .unsure { background: var(--warning-soft); color: var(--warning) }
.lots.bought li { background: var(--secondary); color: var(--muted-foreground); text-decoration: line-through }
.lots .covered { background: var(--success-soft); color: var(--success) }

details { margin: 0; padding: 0; border: 0 }
summary { padding: 0; color: var(--muted-foreground); font-weight: 400 }
.working { padding-block: 0.3rem }
.working li { display: flex; justify-content: space-between; gap: 0.75rem; border-top: 1px dotted var(--input) }

/* The columns are the same from one stall to the next. */
.stall :global(table) { table-layout: fixed; width: 100% }
.stall :global(th:nth-child(1)) { width: 23% }
.stall :global(th:nth-child(2)) { width: 39% }
.stall :global(th:nth-child(3)) { width: 25% }

/* This is the screen that goes to market, so on a phone what to buy gets a whole line. */
@media screen and (width < 48rem) {
  .stall :global(thead) { display: none }
  .stall :global(tr) { display: grid; grid-template-columns: 1fr auto; height: auto; padding-block: 0.5rem; border-bottom: 1px solid var(--border) }
  .stall :global(tr > *) { grid-column: 1 / -1; width: auto; height: auto; padding-block: 0.2rem; border: 0; background: none }
  .stall :global(tr > :first-child) { grid-area: 1 / 1; width: auto }
  .stall :global(tr > :last-child) { grid-area: 1 / 2 }
}
