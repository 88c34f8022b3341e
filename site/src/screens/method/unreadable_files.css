.discard { color: var(--destructive); }
