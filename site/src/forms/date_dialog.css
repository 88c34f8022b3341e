.fields { display: flex; flex-flow: row wrap; gap: 0.75rem; margin: 0; padding: 0; border: 0; }
.fields > :global(label) { flex: 1 1 9rem; }

/* The height is fixed, so that the slider stays under the pointer while the report changes. */
.dates { width: min(56rem, 100vw - 1.5rem); max-width: none; height: min(52rem, 100dvh - 1.5rem); max-height: none; }
.dates > :global(form) { display: flex; flex-direction: column; height: 100%; }
.body { display: flex; flex: 1; flex-direction: column; gap: 1rem; min-height: 0; margin-inline: -0.75rem; padding-inline: 0.75rem; overflow-y: auto; }
