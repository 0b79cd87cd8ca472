.appetites :global(tr[data-kind="course"] > *) { background: var(--band) }

.cell, .total { display: flex; align-items: center; gap: 0.6rem; font-variant-numeric: tabular-nums }
.helpings, .appetite { width: 5.6rem; flex: none }
.helpings { gap: 0; padding-inline-end: 0.5rem; color: var(--muted-foreground); background: var(--card) }
.each { margin: 0; padding: 0; font-size: 0.8rem }
.helpings input { min-width: 0; padding-inline-end: 0; color: var(--foreground) }

/* The field fills with the dish's color as the appetite grows. */
.appetite {
  --tint: color-mix(in srgb, var(--dish) 38%, transparent);
  background: linear-gradient(to right, var(--tint) calc(var(--appetite) * 10%), transparent 0);
  font-weight: 600;
}

.share, .planned { min-width: 1.8rem; text-align: end }
.course-total, .dish-total { min-width: 2.8rem; font-size: 1rem; text-align: end }

.bar { display: flex; flex: 1; gap: 2px; min-width: 10rem; height: 1.1rem }
.bar.thin { gap: 0; height: 0.45rem }
.bar span { border-radius: 4px; background: var(--dish); transition: flex-grow 0.3s }
.bar .gap { background: none }

@media (width < 80rem) {
  .each { display: none }
  .appetites :global(:is(td, th)) { padding-inline: 0.35rem; white-space: normal }
  .cell { flex-direction: column; gap: 0; width: 3.4rem; font-size: 0.8rem }
  .helpings, .appetite { width: 100% }
  .helpings { padding: 0 }
  .share, .planned { text-align: center }
  .bar { min-width: 5rem }
}
