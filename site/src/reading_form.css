form { display: flex; flex-direction: column; gap: 1rem; max-width: none; }
.sides { display: grid; grid-template-columns: repeat(auto-fit, minmax(14rem, 1fr)); gap: 0.75rem 1.5rem; }
fieldset { margin: 0; padding: 0; border: 0; }
legend { margin-bottom: 0.35rem; padding: 0; font-weight: 600; }
.answers { display: grid; grid-template-columns: 1fr 1fr; gap: 0.5rem; width: 100%; }

/* These are large enough for a gloved thumb. */
.answers button { flex-direction: column; gap: 0.25rem; height: auto; padding: 0.6rem 0.25rem; }
.continuous { --tone: var(--cleared); }
.open { --tone: var(--faulty); }

.answers [aria-pressed="true"] {
  border-color: var(--tone);
  background: color-mix(in srgb, var(--tone) 14%, var(--card));
  box-shadow: inset 0 0 0 2px var(--tone);
  color: var(--foreground);
}

.meter {
  width: 4.5em;
  border-radius: 4px;
  background: #ccd8bd;
  box-shadow: inset 0 1px 2px #0005;
  color: #1f2a17;
  font: 700 0.85rem/1.6 ui-monospace, monospace;
}
