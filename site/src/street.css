/* Sizes inside the scene are in em, so the whole drawing scales with its font. */
.street {
  --spare: light-dark(#7c3aed, #b794ff);
  container-type: inline-size;
  margin: 0;
  overflow: hidden;
  border: 1px solid var(--border);
  border-radius: 14px;
  background: var(--card);
}

.scroller { overflow-x: auto; outline-offset: -2px; }

.scene {
  --surface: 8em;
  --wire: 10.2em;
  --bedrock: 13.8em;
  --sky: light-dark(#cfe6f7, #16233a);
  --haze: light-dark(#f1f8fc, #2a3a52);
  --pavement: light-dark(#a5acb3, #5a636d);
  --soil: light-dark(#eadcc4, #352c23);
  --soil-ink: light-dark(#66512f, #d2bd9a);
  padding-inline: 2em;
  font-size: clamp(10px, 100cqi / (var(--spans) * 4 + 4), 15px);
  background: linear-gradient(
    var(--sky), var(--haze) var(--surface),
    var(--pavement) 0 calc(var(--surface) + 0.5em),
    var(--soil) 0 var(--bedrock),
    transparent 0
  );
}

.track { position: relative; display: flex; height: 19.6em; }

/* Spans */

.span { --tone: var(--suspect); position: relative; flex: 1 1 0; min-width: 0; }
.span.cleared { --tone: var(--cleared); }
.span.faulty { --tone: var(--faulty); }
.span > * { position: absolute; inset-inline: 0; text-align: center; }

.wire { top: var(--wire); height: 0.36em; background: var(--tone); transition: background 0.5s; }
.faulty .wire { mask: linear-gradient(115deg, #000 44%, transparent 0 56%, #000 0); }

.length { top: 11em; color: var(--soil-ink); line-height: 1; scale: 0.82; white-space: nowrap; }
.crowded .length { display: none; }
.hazards { top: 12.2em; display: flex; justify-content: center; color: var(--soil-ink); }
.hazards :global(svg) { flex: 0 1 auto; width: 1.15em; min-width: 0; height: 1.15em; }

.trace.digging {
  top: calc(var(--surface) - 0.9em);
  inset-inline: 24%;
  height: 2.8em;
  background: repeating-linear-gradient(135deg, #a9824f 0 0.25em, #bd9866 0 0.5em);
  clip-path: polygon(0 33%, 30% 4%, 48% 12%, 64% 0, 100% 33%, 84% 33%, 70% 100%, 30% 100%, 16% 33%);
}

.trace.flooding {
  top: calc(var(--surface) - 0.1em);
  inset-inline: 18%;
  height: 1em;
  border-radius: 0 0 50% 50% / 0 0 100% 100%;
  background: #4aa3e8;
}

.trace.old_splice {
  top: calc(var(--wire) - 0.27em);
  inset-inline: 38%;
  height: 0.9em;
  border-radius: 0.45em;
  background: var(--soil-ink);
}

.faulty .old_splice { inset-inline: 20% 62%; }

.chance {
  top: var(--bedrock);
  bottom: 0;
  display: flex;
  flex-direction: column;
  align-items: center;
  justify-content: end;
  font-weight: 600;
  letter-spacing: -0.03em;
}

.cleared .chance { padding-bottom: 0.5em; color: var(--cleared); }

.bar {
  width: 72%;
  min-height: 2px;
  border-radius: 0.3em 0.3em 0 0;
  background: var(--tone);
  transition: height 0.5s;
}

/* Points. Each has no width, and centers what it holds on its place along the street. */

.point { position: absolute; top: 0; height: var(--surface); }
.point > :global(*) { position: absolute; translate: -50%; }
.point :global(.figure) { bottom: 0; max-width: none; }
.point :global(.cabinet) { width: 2.5em; }
.point :global(.pole) { width: 2em; }
.point :global(.person) { width: 2em; }
.technician { margin-left: 0.9em; transition: left 0.9s ease-in-out; }

.riser { top: 100%; width: 0.5em; height: 2.56em; background: var(--pavement); }

.pit {
  top: 100%;
  display: grid;
  place-items: center;
  width: 1.9em;
  height: 3.1em;
  border: 0.12em solid #59626c;
  border-top-width: 0.5em;
  border-radius: 0 0 0.35em 0.35em;
  background: var(--card);
  font-weight: 700;
}

.crowded .pit { width: 1.6em; }

.obstacle { bottom: 0; display: flex; }
.obstacle :global(svg) { width: 1.6em; height: 1.6em; }
.in_lane .obstacle { color: #ee6a0c; }
.buried .obstacle { color: var(--soil-ink); }
.unreachable .obstacle { bottom: 0.2em; color: var(--faulty); }
.unreachable .pit { background: #59626c; color: #fff; text-decoration: line-through; }

/* Advice */

.walk { position: absolute; top: 2.3em; border-top: 0.2em dotted var(--primary-text); }

.jumper {
  position: absolute;
  top: calc(var(--surface) + 3.1em);
  height: 2.65em;
  border: 0.3em solid var(--spare);
  border-top: 0;
  border-radius: 0 0 1em 1em;
}

.post { transition: left 0.5s; }
.target { --tone: var(--primary); }
.break { --tone: #d22f21; }
.doubt { --tone: #9a5b00; }

.post::before {
  content: "";
  position: absolute;
  inset: 2.4em auto 0 -0.1em;
  width: 0.2em;
  background: var(--tone);
}

.flag {
  top: 1.4em;
  padding: 0.25em 0.75em;
  border-radius: 1em;
  background: var(--tone);
  color: #fff;
  font-weight: 700;
}

figcaption {
  display: flex;
  flex-wrap: wrap;
  gap: 0.15rem 1rem;
  margin: 0;
  padding: 0.5rem 1rem;
  border-top: 1px solid var(--border);
  color: var(--muted-foreground);
  font-size: 0.78rem;
}

figcaption span { display: inline-flex; align-items: center; gap: 0.3em; }
figcaption .cleared :global(svg) { color: var(--cleared); }
.swatch { width: 0.8em; height: 0.8em; border-radius: 2px; background: var(--suspect); }
.swatch.spare { height: 0.3em; background: var(--spare); }

@media (max-width: 42rem) {
  .length { display: none; }
  .pit { width: 1.6em; letter-spacing: -0.08em; }
  figcaption { gap: 0 0.7rem; font-size: 0.7rem; }
}

@media (prefers-reduced-motion: reduce) {
  .technician, .post, .bar, .wire { transition: none; }
}
