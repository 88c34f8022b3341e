.figure {
  width: auto;
  margin: -0.2rem -0.35rem;
  padding: 0.2rem 0.35rem;
  border-radius: 5px;
  font-variant-numeric: tabular-nums;
  text-decoration: underline dotted 1px color-mix(in srgb, currentColor 50%, transparent);
  text-underline-offset: 0.22em;
  cursor: pointer;
}

.figure:hover { background: var(--selected); }

.evidence { width: min(34rem, 100vw); max-width: 100vw; overflow-wrap: anywhere; --party: var(--primary-text); }
header { display: flex; flex-wrap: nowrap; justify-content: space-between; align-items: start; }
.share { font: 700 3rem / 1 var(--font-heading); }
.summary, .note { color: var(--muted-foreground); }
.note { margin: 0.15rem 0 0; }
ul { margin: 0; padding: 0; list-style: none; }
li { padding: 0.65rem 0; border-bottom: 1px solid var(--border); }
