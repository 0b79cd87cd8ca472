.book { display: grid; grid-template-columns: 13rem minmax(0, 1fr); align-items: start; gap: 1rem 1.5rem }

nav { display: flex; flex-direction: column }
nav small { padding: 0.6rem 0.6rem 0.1rem }
nav a { display: flex; align-items: center; gap: 0.55rem; padding: 0.4rem 0.6rem; border-radius: var(--radius); color: inherit; text-decoration: none }
nav a::before { content: ""; flex: none; width: 0.75rem; height: 0.75rem; border-radius: 50%; background: var(--dish) }
nav a:is(:hover, [aria-current]) { background: color-mix(in srgb, var(--dish) 20%, transparent) }
nav a[aria-current] { font-weight: 600 }

article { border-top: 6px solid var(--dish) }
h2 { font-size: 1.7rem }
.settings { display: grid; grid-template-columns: repeat(auto-fill, minmax(8.5rem, 1fr)); align-items: start; gap: 0.75rem }
.no-fire { align-self: center }
.yield { margin: 0; max-width: none; padding: 0.7rem 1rem; border-radius: var(--radius); background: color-mix(in srgb, var(--dish) 14%, transparent) }

@media (width < 56rem) {
  .book { grid-template-columns: minmax(0, 1fr) }
  nav { flex-direction: row; overflow-x: auto; white-space: nowrap }
  nav small { display: none }
}
