.roomy { width: min(56rem, 100vw - 1.5rem); max-width: none; }
