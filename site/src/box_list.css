.terminal {
  padding: 0.35rem 0.9rem;
  border-radius: 8px;
  background: light-dark(var(--asphalt), #343c46);
  color: #fff;
  font-weight: 600;
}

.terminal:first-child { margin-bottom: 0.5rem; }
.leg { display: flex; flex: 1; flex-direction: column; gap: 0.5rem; min-width: 0; padding-block: 0.2rem; }
.last-span { padding: 0.75rem 0.75rem 0.75rem 2.9rem; }

.span-fields { display: flex; flex-wrap: wrap; align-items: center; justify-content: space-between; gap: 0.4rem; }
.span-fields label { display: flex; align-items: center; gap: 0.5rem; color: var(--muted-foreground); font-size: 0.9rem; }
.span-fields :global(input) { width: 4.75rem; text-align: end; }

.hazards { display: flex; flex-wrap: wrap; gap: 0.3rem; }
.hazards button { border-radius: 1rem; color: var(--muted-foreground); }
.hazards [aria-pressed="true"] { background: var(--road-paint); color: #2b2200; font-weight: 600; }

.box-fields { display: grid; grid-template-columns: auto minmax(0, 1fr) auto auto auto; align-items: center; gap: 0.5rem; }
.box-fields label { font-size: 0.9rem; }
.landmark { font-weight: 600; }

.numeral {
  width: 2rem;
  border: 2px solid #59626c;
  border-top-width: 6px;
  border-radius: 0 0 5px 5px;
  font-weight: 700;
  text-align: center;
}

.add { display: grid; grid-template-columns: minmax(0, 1fr) auto; gap: 0.5rem; max-width: none; }

@media (max-width: 42rem) {
  .box-fields { display: flex; flex-wrap: wrap; }
  .landmark { flex: 1 1 calc(100% - 6.5rem); width: 0; }
  .box-fields select { flex: 1 1 8rem; order: 1; width: 0; }
  .box-fields label { order: 1; }
  .hazards button { padding-inline: 0.5rem; font-size: 0.8rem; }
  .hazards :global(svg) { display: none; }
}
