/* The field's unseen "Added: …" would otherwise widen a phone's page for a long name. */
.stack :global(:is([role="status"], [aria-live])) { overflow-wrap: anywhere; }
