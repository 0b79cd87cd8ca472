.ingredient { width: min(44rem, 100vw - 1rem); max-width: none }
.stack { outline: 0; scroll-margin: 2rem }
.link { color: inherit; text-decoration: underline dotted var(--input); font-weight: 600; text-align: start; white-space: normal }
h2 { margin: 0 -0.4rem }
.details { display: grid; grid-template-columns: repeat(2, minmax(0, 1fr)); align-items: start; gap: 0.75rem 1rem }
footer { display: flex; flex-wrap: nowrap; align-items: center; justify-content: space-between; gap: 1rem }
