figure { display: grid; margin: 0; container-type: inline-size; }
.seats { grid-area: 1 / 1; width: 100%; height: auto; }

.score {
  grid-area: 1 / 1;
  place-self: end center;
  margin: 0 0 3cqw;
  color: var(--muted-foreground);
  text-align: center;
}

.score strong { display: block; color: var(--foreground); font: 700 8.5cqw / 1 var(--font-heading); }

.disc { fill: var(--background); stroke: var(--party); stroke-width: 0.16; }
path { fill: none; stroke: var(--party); stroke-width: 0.2; stroke-linecap: round; stroke-linejoin: round; }
.rebel { fill: none; stroke: var(--foreground); stroke-width: 0.18; }
[data-look="aye"] .disc { fill: var(--party); }
[data-look="aye"] path { stroke: var(--background); }
[data-look="abstain"] .disc { fill: color-mix(in srgb, var(--party) 25%, var(--background)); stroke: none; }
[data-look="absent"] .disc { fill: var(--party); stroke: none; opacity: 0.45; }
[data-look="on_leave"] .disc { stroke-width: 0.1; stroke-dasharray: 0.2 0.28; }

figcaption {
  display: flex;
  flex-wrap: wrap;
  justify-content: center;
  gap: 0.2rem 0.9rem;
  color: var(--muted-foreground);
  font-size: 0.85rem;
}

figcaption span { display: flex; align-items: center; gap: 0.25rem; white-space: nowrap; }
figcaption svg { width: 1.35rem; height: 1.35rem; }

@media (prefers-reduced-motion: no-preference) {
  .seat { transition: translate 0.45s ease; }
  .disc { transition: fill 0.25s; }
}
