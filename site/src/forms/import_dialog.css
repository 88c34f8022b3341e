.import { width: min(62rem, 100vw - 1.5rem); max-width: none; padding-bottom: 0; scroll-padding-bottom: 5rem; }
form { display: flex; flex-direction: column; overflow-wrap: anywhere; }
footer { position: sticky; bottom: 0; z-index: 5; padding-bottom: 1rem; background: var(--popover); }
.example h3 { margin: 0; }
.example p { margin: 0.25rem 0 0.5rem; }
.example > button { margin-top: 0.25rem; }
