.benches small { display: block; }
.rebels { color: var(--foreground); }
.columns { align-items: center; }
