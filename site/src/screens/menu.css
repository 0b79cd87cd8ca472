header > hgroup { flex: 1 1 18rem }
h1 { margin-inline-start: -0.45rem }

.outcome { display: flex; flex-wrap: wrap; gap: 0.75rem }

.outcome a {
  display: flex;
  align-items: center;
  gap: 0.7rem;
  padding: 0.55rem 1rem;
  border-radius: var(--radius);
  background: var(--band);
  color: var(--muted-foreground);
  text-decoration: none;
}

.outcome a:hover { background: var(--selected) }
.outcome :global(svg) { width: 1.6rem; height: 1.6rem; color: var(--primary-text) }
.outcome b { display: block; color: var(--foreground); font: 700 1.2rem var(--font-heading) }
