.roomy { width: min(56rem, 100vw - 1.5rem); max-width: none; }

/* A long form scrolls under its buttons. */
.roomy { padding-bottom: 0; scroll-padding-bottom: 5rem; }
.roomy footer { position: sticky; bottom: 0; padding-bottom: 1rem; background: var(--popover); }
