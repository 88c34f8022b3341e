h3, p { margin: 0; }
.report :global(td), .report :global(tbody th) { white-space: normal; vertical-align: top; overflow-wrap: break-word; }
details { margin: 0; padding: 0; border: 0; }
summary { padding: 0; font-weight: 400; }
.unfolded { max-height: 16rem; overflow-y: auto; }
