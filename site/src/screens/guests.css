.groups { display: grid; grid-template-columns: repeat(auto-fill, minmax(min(13rem, 45%), 1fr)); gap: 0.75rem }

.group {
  display: grid;
  grid-template-columns: minmax(0, 1fr) auto;
  align-items: center;
  gap: 0.2rem;
  padding: 0.4rem 0.5rem 0.75rem;
  font-weight: 600;
}

.group :global(.name-field) { min-width: 0 }
.headcount { grid-column: 1 / -1; width: auto; margin-inline: 0.4rem; font-weight: 400 }
.headcount input { font-size: 1.25rem; font-weight: 700 }
