.timeline { container-type: inline-size; --length: calc(var(--votes) * (var(--least-square) + 2px)); }

/* A record that's too long for its squares to be read scrolls sideways. */
.strip { overflow-x: auto; scrollbar-width: thin; }
.bands, .track { min-width: var(--length); }

/* This is as wide as the strip. Scrolled into view, it puts a point that's a third of the way along
   the bands a third of the way across the strip, which is where a slider's thumb would be. */
.window { position: relative; left: var(--along); width: 100cqw; height: 2px; translate: calc(-1 * var(--along)); }

/* It takes no room unless the strip scrolls. */
.hint { font-size: clamp(0px, (var(--length) - 100cqw) * 99, 1em); }

.bands, .squares { display: flex; }
.band { flex-basis: 0; min-width: 0; }

.band-label {
  display: block;
  margin: 0 1px 4px;
  padding-bottom: 2px;
  border-bottom: 3px solid var(--party);
  font-size: 0.85rem;
  font-weight: 600;
  overflow: clip;
}

/* The name stays in view while any of its band is. */
.band-label span {
  display: block;
  position: sticky;
  left: 0;
  width: fit-content;
  max-width: min(100%, 100cqw);
  white-space: nowrap;
  overflow: hidden;
  text-overflow: ellipsis;
}

.away .band-label { border-bottom-style: dotted; color: var(--muted-foreground); font-weight: 400; }

.square {
  flex: 1 1 0;
  min-width: 0;
  height: 2.1rem;
  margin-inline: 1px;
  border-radius: 3px;
  background: color-mix(in srgb, var(--party) 42%, transparent);
}

a.square:hover { outline: 2px solid var(--foreground); }
.square[data-verdict="rebel"] { background: var(--foreground); }
.square[data-verdict="absent"] { background: none; box-shadow: inset 0 0 0 1.5px var(--input); }
.square[data-verdict="no_position"] { background: linear-gradient(color-mix(in srgb, var(--party) 42%, transparent) 50%, var(--accent) 50%); }
.square[data-verdict="independent"] { background: color-mix(in srgb, var(--input) 55%, transparent); }
.square[data-verdict="on_leave"] { background: repeating-linear-gradient(135deg, var(--input) 0 1px, transparent 1px 5px); }
.square[data-verdict="out_of_office"] { background: radial-gradient(circle, var(--input) 1.5px, transparent 2px); }

.ends, .key { display: flex; color: var(--muted-foreground); font-size: 0.85rem; }
.ends { justify-content: space-between; margin-top: 0.3rem; }
.key { flex-wrap: wrap; gap: 0.3rem 1.1rem; margin-bottom: 0; padding: 0; list-style: none; }
.key li { display: flex; align-items: center; gap: 0.4rem; margin: 0; white-space: nowrap; }
.key .square { flex: none; width: 0.9rem; height: 0.9rem; }
