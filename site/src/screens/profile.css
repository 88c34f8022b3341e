.stats dd:first-of-type { font: 700 2.2rem / 1.2 var(--font-heading); }
