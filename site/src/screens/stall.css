ul { margin: 0; padding: 0; list-style: none }
li { margin: 0 }
header { break-after: avoid }
.subtotal { margin-inline: auto 0.8rem; font-size: 1rem }

.tick { display: flex; align-items: center; gap: 0.7rem }
.tick input { width: 1.3rem; height: 1.3rem; flex: none }
.tick small { display: block }

.lots { display: flex; flex-wrap: wrap; gap: 0.35rem; padding-block: 0.15rem }

.lots li {
  display: flex;
  align-items: center;
  gap: 0.4rem;
  padding: 0.25rem 0.65rem;
  border-radius: 0.5rem;
  background: light-dark(#e9ebfa, #282d57);
  color: light-dark(var(--indigo), #dfe2fa);
  font-size: 0.95rem;
  font-weight: 600;
}

.lots .unsure { background: var(--warning-soft); color: var(--warning) }
.lots.bought li { background: var(--secondary); color: var(--muted-foreground); text-decoration: line-through }
.lots .covered { background: var(--success-soft); color: var(--success) }

details { margin: 0; padding: 0; border: 0 }
summary { padding: 0; color: var(--muted-foreground); font-weight: 400 }
.working { padding-block: 0.3rem }
.working li { display: flex; justify-content: space-between; gap: 0.75rem; border-top: 1px dotted var(--input) }
