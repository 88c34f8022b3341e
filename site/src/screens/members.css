small { display: block; color: var(--muted-foreground); font-weight: 400; }
