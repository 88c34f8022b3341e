.bills { display: grid; grid-template-columns: repeat(auto-fill, minmax(min(22rem, 100%), 1fr)); gap: 1rem; }
.card { display: flex; flex-direction: column; gap: 0.5rem; }
.card header { display: flex; flex-wrap: nowrap; margin: 0; justify-content: space-between; align-items: start; gap: 0.5rem; }
.card h2 { font-size: 1.2rem; }
input[type="search"] { width: 14rem; }
ul { margin: 0; padding: 0; list-style: none; }
li { margin: 0; border-top: 1px solid var(--border); }

li a {
  display: flex;
  justify-content: space-between;
  align-items: center;
  gap: 1rem;
  margin-inline: -0.5rem;
  padding: 0.5rem;
  border-radius: 6px;
  color: inherit;
  text-decoration: none;
}

li a:hover { background: var(--selected); }
b { font-weight: 600; }
small { display: block; color: var(--muted-foreground); }
.result { flex: 0 0 6.2rem; font-size: 0.87rem; text-align: end; font-variant-numeric: tabular-nums; }
.sides { display: flex; gap: 2px; height: 5px; margin-top: 3px; }
.sides span { border-radius: 2px; }
.ayes { background: var(--primary-text); }
.noes { background: color-mix(in srgb, var(--input) 45%, transparent); }
.record { align-self: start; margin-top: auto; }
