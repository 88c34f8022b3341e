small { display: block; color: var(--muted-foreground); font-weight: 400; }

.gauge {
  display: inline-grid;
  grid-template-columns: auto auto;
  justify-content: space-between;
  align-items: baseline;
  gap: 3px 0;
  width: 8.5rem;
}

.gauge > :global(.meter) { grid-column: 1 / -1; width: 8.5rem; }
