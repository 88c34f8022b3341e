.hero { display: grid; grid-template-columns: 5fr 6fr; align-items: center; gap: 2rem 3.5rem; }
.lede { display: grid; gap: 1.1rem; }
.lede > * { margin: 0; }
.lede > .muted { font-size: 1.1rem; }
.kicker { color: var(--primary-text); font-size: 0.87rem; font-weight: 700; letter-spacing: 0.09em; text-transform: uppercase; }
h1 { font-size: clamp(2.2rem, 4.4vw, 3.5rem); line-height: 1.03; }
.parties { display: flex; flex-wrap: wrap; gap: 0.3rem 1.1rem; font-size: 0.9rem; }
.replay { min-width: 0; }
.controls { display: flex; align-items: center; gap: 0.9rem; margin-top: 1rem; }
.controls > div { flex: 1; min-width: 0; }
.controls input { width: 100%; }

/* A title that wrapped would move the slider while it's being dragged. */
.controls :global(a) { overflow: hidden; text-overflow: ellipsis; white-space: nowrap; }

@media (max-width: 52rem) {
  .hero { grid-template-columns: minmax(0, 1fr); }
}
