.flag {
  display: flex;
  align-items: center;
  gap: 0.75rem;
  padding: 0.7rem 1rem;
  border: 1px solid var(--warning-mark);
  border-radius: var(--radius);
  background: var(--warning-soft);
}

.flag > :global(svg) { flex: none; color: var(--warning) }
.flag > div { flex: 1 }
