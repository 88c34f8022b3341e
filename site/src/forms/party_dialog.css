.swatches { display: flex; flex-flow: row wrap; gap: 0.55rem; }
.swatches input { width: 1.8rem; height: 1.8rem; border: 0; background: var(--party); cursor: pointer; appearance: none; border-radius: 50%; }
.swatches input:checked { box-shadow: 0 0 0 2px var(--popover), 0 0 0 4px var(--foreground); }
