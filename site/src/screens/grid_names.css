.name { display: flex; align-items: center; gap: 0.3rem; width: clamp(8rem, 18vw, 14rem) }
.name :global(.name-field) { min-width: 0 }
.course { margin-inline-start: -0.4rem }
.course > :global(.name-field) { font: 700 1.15rem var(--font-heading) }
