h3, p, ul, .stats { margin: 0; }
.report :global(td), .report :global(tbody th) { padding-block: 0.5rem; white-space: normal; vertical-align: baseline; overflow-wrap: break-word; }
