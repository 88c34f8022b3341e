.import { width: min(62rem, 100vw - 1.5rem); max-width: none; }
.import > :global(form) { display: flex; flex-direction: column; overflow-wrap: anywhere; }
.example h3 { margin: 0; }
.example p { margin: 0.25rem 0 0.5rem; }
.example > button { margin-top: 0.25rem; }
