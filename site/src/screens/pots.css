.pots { display: grid; grid-template-columns: repeat(auto-fill, minmax(min(17rem, 100%), 1fr)); gap: 0.9rem }

.pot {
  --dish: light-dark(#aab3e8, #4a5aa8);
  display: grid;
  grid-template-columns: repeat(2, minmax(0, 1fr));
  align-items: center;
  gap: 0.6rem 0.75rem;
  padding: 0.6rem 1rem 1rem;
}

.title { display: flex; grid-column: 1 / -1; align-items: center; margin-inline: -0.4rem; font: 700 1.2rem var(--font-heading) }
.workload { margin: 0; color: var(--muted-foreground) }
.workload b { display: block; color: var(--foreground); font-size: 1.2rem }
