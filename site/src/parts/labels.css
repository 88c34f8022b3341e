/* A name stays on one line if there's room for it, and otherwise wraps beside its dot. */
.party { display: inline-flex; align-items: baseline; max-width: 100%; white-space: normal; overflow-wrap: anywhere; }

/* A table would squeeze its column to a letter's width, or stretch it to the whole name's. */
:global(td) .party { width: max-content; max-width: 14rem; }

.party::before {
  content: "";
  flex: none;
  width: 0.65em;
  height: 0.65em;
  margin-inline-end: 0.45em;
  border-radius: 50%;
  background: var(--party);
}

.name { color: inherit; font-weight: 600; text-decoration: none; }
.name:hover { text-decoration: underline; }

.meter { display: block; height: 4px; border-radius: 2px; background: var(--accent); overflow: hidden; }
.meter span { display: block; height: 100%; background: var(--party); }

.vote { display: flex; justify-content: space-between; align-items: baseline; gap: 1rem; }
.vote time { color: var(--muted-foreground); font-size: 0.87rem; white-space: nowrap; }

.gauge {
  display: inline-grid;
  grid-template-columns: 1fr auto;
  align-items: baseline;
  gap: 3px 0;
  width: 8.5rem;
  text-align: start;
}

.gauge small { color: var(--muted-foreground); }
.gauge .meter { grid-column: 1 / -1; }
