.page { min-height: 100dvh; background: light-dark(#f1f3f5, #101317); }

/* It stays in sight so that Undo is always within reach. */
.masthead {
  position: sticky;
  top: 0;
  z-index: 10;
  padding-bottom: 7px;
  background:
    repeating-linear-gradient(90deg, var(--road-paint) 0 28px, transparent 0 48px) 0 calc(100% - 4px) / 100% 3px no-repeat,
    var(--asphalt);
  color: #fff;
}

.masthead > div, main { max-width: 72rem; margin-inline: auto; padding-inline: clamp(0.6rem, 3vw, 1.5rem); }
.masthead > div { display: flex; align-items: center; gap: 0.25rem; min-height: 3.25rem; }
h1 { margin: 0 auto 0 0; font-size: clamp(1rem, 4vw, 1.3rem); white-space: nowrap; }

main { display: flex; flex-direction: column; gap: 1rem; padding-block: 1rem 3rem; }

.job-bar { display: flex; flex-wrap: wrap-reverse; align-items: center; justify-content: space-between; gap: 0.25rem 1rem; }
main :global([role="tabpanel"]) { margin: 0; padding: 0; }
.job-title { min-width: 0; margin: 0; overflow: hidden; font-weight: 600; text-overflow: ellipsis; white-space: nowrap; }
.welcome { margin: 0; color: var(--muted-foreground); font-size: 0.9rem; }
