/* With room for two columns, "You are at" is at the top of the narrow one. */
@media (min-width: 60rem) {
  .two-columns { grid-template-rows: auto 1fr; }
  .whereabouts { grid-area: 1 / 2; }
  .findings { grid-area: 1 / 1 / span 2; }
}

.closures { row-gap: 0.2rem; }
.left-out { color: var(--muted-foreground); }
