.start { color: var(--foreground) }

.times {
  display: grid;
  grid-template-columns: auto 1fr 1fr;
  align-items: start;
  gap: 0.9rem;
  margin: 0 0 0.5rem;
  padding: 0.4rem 0.7rem;
  border-radius: var(--radius);
  background: var(--band);
  list-style: none;
}

.times li { margin: 0 }
.times small { display: block; color: var(--muted-foreground) }
.fire { align-self: center; font: 700 1.2rem var(--font-heading) }
.too-long { display: flex; align-items: center; gap: 0.35rem; margin: 0; font-weight: 600 }
.too-long :global(svg) { flex: none }
