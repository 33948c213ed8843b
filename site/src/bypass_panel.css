h2 { outline: none; }

.verdict {
  --tone: var(--suspect);
  padding: 0.75rem 1rem;
  border-radius: var(--radius);
  background: color-mix(in srgb, var(--tone) 16%, var(--card));
}

.verdict.yes { --tone: var(--cleared); }
.verdict.no { --tone: var(--faulty); }
.verdict strong { font-size: 1.1rem; }
.verdict .time { font-weight: 600; }
.verdict p { margin: 0.2rem 0 0; }

details { padding-bottom: 0; border: 0; }
form { display: grid; grid-template-columns: repeat(2, minmax(0, 1fr)); gap: 0.75rem; max-width: none; }
form > .row { grid-column: 1 / -1; }
