h3, p { margin: 0; }
.report :global(td), .report :global(tbody th) { padding-block: 0.5rem; white-space: normal; vertical-align: baseline; overflow-wrap: break-word; }
.report :global(td.tally) { white-space: nowrap; }
details { margin: 0; padding: 0; border: 0; }
summary { min-height: 0; padding: 0; font-weight: 400; }
.unfolded { max-height: 16rem; overflow-y: auto; }
