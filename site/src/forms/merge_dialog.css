.merge { width: min(44rem, 100vw - 1.5rem); max-width: none; }
.merge > :global(form) { display: flex; flex-direction: column; overflow-wrap: anywhere; }
small { display: block; color: var(--muted-foreground); white-space: normal; }
p { margin: 0; }
