.vote { width: min(56rem, 100vw - 1.5rem); max-width: none; }
.fields { display: flex; flex-wrap: wrap; gap: 0.75rem; }
.fields label { flex: 1 1 10rem; }
.total { margin: 0; }
.benches { columns: 22rem; column-gap: 2rem; }
.bench { margin-bottom: 1rem; break-inside: avoid; }
.line { display: flex; justify-content: space-between; align-items: center; gap: 0.5rem; min-height: 2rem; }
.heading { margin-bottom: 0.2rem; border-bottom: 2px solid var(--party); }
.heading small { flex: none; }
.choices { display: flex; flex: none; gap: 2px; }

.choices button {
  width: auto;
  padding: 0.25rem 0.45rem;
  border-radius: 5px;
  background: none;
  color: var(--muted-foreground);
  font-size: 0.85rem;
}

.choices button:hover { background: var(--secondary); }
.choices button[aria-pressed="true"] { background: var(--foreground); color: var(--background); }
.choices .absent[aria-pressed="true"] { background: var(--accent); color: var(--foreground); }
