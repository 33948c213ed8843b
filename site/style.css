@import "stet/look";

@palette { color: #1b5fc1 }

:root {
  scroll-padding-top: 6rem;
  --font-size: 16px;
  --radius: 10px;
  --asphalt: #20262d;
  --road-paint: #ffcf33;
  --suspect: #f0a01e;
  --cleared: light-dark(#17854a, #4cc784);
  --faulty: light-dark(#d22f21, #ff7466);
}

/* Both screens have a main column of panels, and a narrower one beside or below it. */
.two-columns { display: grid; grid-template-columns: minmax(0, 1fr); gap: 1rem; align-items: start; }
.two-columns > div { display: flex; flex-direction: column; gap: 1rem; }

@media (min-width: 60rem) {
  .two-columns { grid-template-columns: minmax(0, 1fr) 22rem; }
}

.panel {
  display: flex;
  flex-direction: column;
  gap: 0.8rem;
  padding: clamp(0.85rem, 2.5vw, 1.25rem);
  border: 1px solid var(--border);
  border-radius: 14px;
  background: var(--card);
  overflow-wrap: break-word;
}

.panel > * { margin-block: 0; }
.panel h2 { font-size: 1.05rem; }

/* The panel that says what to do now. */
.advice { --accent-edge: var(--primary-text); border-top: 4px solid var(--accent-edge); }
.advice.fault { --accent-edge: var(--faulty); }
.advice.conflict { --accent-edge: light-dark(#9a5b00, var(--suspect)); }
.advice h2 { font-size: clamp(1.4rem, 4vw, 1.85rem); line-height: 1.2; outline: none; }

.advice .eyebrow {
  margin: 0;
  color: var(--accent-edge);
  font-size: 0.78rem;
  font-weight: 700;
  letter-spacing: 0.07em;
  text-transform: uppercase;
}

/* A list of things that were measured, each with a button that removes it. */
.entries { padding: 0; list-style: none; }
.entries:not(:has(li)) { display: none; }
.entries li { display: flex; gap: 0.5rem; margin: 0; padding-block: 0.5rem; border-top: 1px solid var(--border); }
.entries li > div { display: flex; flex: 1; flex-direction: column; justify-content: center; min-width: 0; font-size: 0.9rem; }
.entries small { color: var(--muted-foreground); font-size: 0.85rem; }
