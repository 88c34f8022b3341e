.parties { margin: 0; padding: 0; list-style: none; }
.parties li { margin: 0; padding: 0.7rem 0 1.3rem; border-top: 1px solid var(--border); }
h2 { margin: 0; font-size: 1.2rem; }
.unity { display: flex; align-items: baseline; gap: 0.8rem; }

/* Squares that would be too narrow to read go on to another line. The gap leaves room for rebels. */
.squares { display: grid; grid-template-columns: repeat(auto-fit, minmax(var(--least-square), 1fr)); gap: 9px 2px; margin-top: 0.5rem; }

.square {
  position: relative;
  height: 1.5rem;
  border-radius: 3px;
}

a.square:hover { outline: 2px solid var(--foreground); }
.square[data-stance="aye"] { background: var(--party); }
.square[data-stance="no"] { box-shadow: inset 0 0 0 1.5px var(--party); }
.square[data-stance="abstain"] { background: color-mix(in srgb, var(--party) 25%, transparent); }
.square[data-stance="split"] { background: linear-gradient(to top left, var(--party) 50%, transparent 50%); box-shadow: inset 0 0 0 1.5px var(--party); }
.square[data-stance="silent"] { background: radial-gradient(circle, var(--input) 1.5px, transparent 2px); }

.has-rebels::after {
  content: "";
  position: absolute;
  inset: calc(100% + 2px) 0 auto;
  height: 3px;
  border-radius: 2px;
  background: var(--foreground);
}

.key { display: flex; flex-wrap: wrap; gap: 0.4rem 1.1rem; margin: 0 0 1rem; color: var(--muted-foreground); font-size: 0.85rem; }
.key > span { display: flex; align-items: center; gap: 0.4rem; white-space: nowrap; }
.key .square { flex: none; width: 0.9rem; height: 0.9rem; }
