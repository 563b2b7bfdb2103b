/* The cards share their rows, so that the same figure is level in each. */
.finalist { display: grid; grid-template-rows: subgrid; grid-template-columns: minmax(0, 1fr); grid-row: span 5; row-gap: 0.75rem; padding: 1rem; break-inside: avoid; }

header { display: flex; align-items: start; gap: 0.6rem; border-bottom: 2px solid var(--input); }
header svg[role="img"] { flex: none; align-self: end; width: 3.2rem; }
hgroup { flex: 1; min-width: 0; }
h3 { font-size: 1.5rem; }
.place { color: var(--foreground); font-weight: 600; }
.habit { font-size: 0.8rem; }
.ours { --stalk: var(--tie); opacity: 0.6; }

dl { display: block; margin: 0; }
dl > div, dd { display: flex; align-items: center; justify-content: space-between; gap: 0.3rem; margin: 0; }
dt { color: var(--muted-foreground); font-weight: 400; white-space: nowrap; }
.figures > div { min-height: 2.9rem; border-bottom: 1px solid var(--border); text-align: right; }
.large { font-size: 1.5rem; }
.best { padding: 0.1rem 0.45rem; border-radius: 1rem; background: var(--straw); color: var(--on-straw); font-size: 0.7rem; font-weight: 700; }

.resistances { font-size: 0.8rem; line-height: 1.7; }
.pips { display: flex; gap: 2px; print-color-adjust: exact; }
.pips i { width: 6px; height: 10px; border-radius: 2px; background: var(--accent); }
.pips .filled { background: var(--primary); }
