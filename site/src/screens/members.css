small { display: block; color: var(--muted-foreground); font-weight: 400; }

.gauge {
  display: inline-grid;
  text-align: start;
  grid-template-columns: 1fr auto;
  align-items: baseline;
  gap: 3px 0;
  width: 8.5rem;
}

.gauge > :global(.meter) { grid-column: 1 / -1; width: 8.5rem; }
