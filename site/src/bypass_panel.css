h2 { outline: none; }

.early > summary { margin: 0; padding: 0; font-weight: 600; }
.early > .proposal { margin-top: 0.8rem; }
.proposal { display: flex; flex-direction: column; gap: 0.8rem; }
.proposal > :global(*) { margin-block: 0; }

.conditions .badge { max-width: 100%; white-space: normal; overflow-wrap: anywhere; }

.verdict {
  --tone: var(--suspect);
  padding: 0.75rem 1rem;
  border-radius: var(--radius);
  background: color-mix(in srgb, var(--tone) 16%, var(--card));
}

.verdict.yes { --tone: var(--cleared); }
.verdict.no { --tone: var(--faulty); }
.verdict strong { font-size: 1.1rem; }
.verdict .time { font-weight: 600; }
.verdict p { margin: 0.2rem 0 0; }

details { padding-bottom: 0; border: 0; }
