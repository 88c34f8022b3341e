h3 { margin: 0 0 0.4rem; }
details + h3, h3 + h3, ul + h3 { margin-top: 1.25rem; }
details { margin: 0; }
summary { font-weight: 400; }
ul { margin: 0; padding: 0; list-style: none; }
li { margin: 0; padding: 0.35rem 0; font-size: 0.93rem; overflow-wrap: anywhere; }
.remark { margin-inline-start: 0.25rem; padding-inline-start: 0.75rem; border-inline-start: 2px solid var(--border); }
.effect-row { display: flex; flex: 1; flex-wrap: wrap; gap: 0.1rem 0.75rem; }
.effect-row b { flex: 0 0 9rem; }
.differences { display: flex; flex: 1 1 18rem; flex-wrap: wrap; gap: 0.1rem 1.1rem; font-size: 0.93rem; }
.alert { margin: 0 0 1rem; }
