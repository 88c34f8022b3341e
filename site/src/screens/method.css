.side { display: grid; align-content: start; gap: 2rem; min-width: min(20rem, 100%); }
.side > :global(section) { padding-top: 0.9rem; border-top: 2px solid var(--foreground); }
.files { display: grid; gap: 0.5rem; }
.files > h2, .files > :global(p) { margin: 0; }
.files > :global(button) { justify-content: start; margin: 0; }
