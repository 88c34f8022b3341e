.merge { width: min(44rem, 100vw - 1.5rem); max-width: none; padding-bottom: 0; scroll-padding-bottom: 5rem; }
form { display: flex; flex-direction: column; overflow-wrap: anywhere; }
footer { position: sticky; bottom: 0; z-index: 5; padding-bottom: 1rem; background: var(--popover); }
small { display: block; color: var(--muted-foreground); white-space: normal; }
p { margin: 0; }
