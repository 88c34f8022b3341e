.rules h3 { margin: 1.5rem 0 0.3rem; }
.rules p { max-width: 40rem; margin: 0; line-height: 1.6; }
.side { display: grid; align-content: start; gap: 2rem; }
.side section { padding-top: 0.9rem; border-top: 2px solid var(--foreground); }
.files { display: grid; gap: 0.5rem; }
.files > h2, .files > p { margin: 0; }
.files > :global(button) { justify-content: start; margin: 0; }
.discard { color: var(--destructive); }
.side { min-width: min(20rem, 100%); }
