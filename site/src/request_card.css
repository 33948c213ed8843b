.costs {
  display: grid;
  grid-template-columns: repeat(3, 1fr);
  gap: 0 0.75rem;
  margin: 0;
  padding: 0.7rem 0.9rem;
  border-radius: var(--radius);
  background: var(--muted);
}

.costs > div { display: grid; grid-row: span 3; grid-template-rows: subgrid; }
dt { align-self: end; }
dt, dd { margin: 0; color: var(--muted-foreground); font-size: 0.8rem; line-height: 1.3; }
dt + dd { color: var(--foreground); font-size: 1.3rem; font-weight: 700; }
