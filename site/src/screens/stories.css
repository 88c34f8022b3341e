.list > li { align-items: center; }
.gap { display: grid; flex: 0 0 58%; grid-template-columns: 3rem 1fr 3rem; align-items: center; justify-items: end; gap: 0.8rem; }
.track { position: relative; width: 100%; height: 3px; border-radius: 2px; background: var(--accent); }
.track span { position: absolute; height: 100%; background: var(--party); }

/* The hollow end is the simple table's figure, and the solid end is the fair one. */
.track span::before, .track span::after {
  content: "";
  position: absolute;
  top: -4px;
  box-sizing: border-box;
  width: 11px;
  height: 11px;
  border: 2px solid var(--party);
  border-radius: 50%;
}

.track span::before { left: -5px; background: var(--background); }
.track span::after { right: -5px; background: var(--party); }
