form { display: grid; grid-template-columns: repeat(2, minmax(0, 1fr)); gap: 0.75rem; max-width: none; }
form > .row { grid-column: 1 / -1; }
.read-back { min-width: 0; font-weight: 600; }
