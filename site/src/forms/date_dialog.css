.fields { display: flex; flex-flow: row wrap; gap: 0.75rem; margin: 0; padding: 0; border: 0; }
.fields > :global(label) { flex: 1 1 9rem; }
