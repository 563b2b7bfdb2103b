.lesson { padding: 0.6rem 0.9rem; border-radius: 0.5rem; background: var(--drought); }
.key { font-size: 0.8rem; }

.chart { display: flex; font-size: 0.85rem; }
.listings { flex: 3; min-width: 0; }
.slopes { flex: 2; min-width: 0; }
svg { display: block; }

.line { display: flex; align-items: center; }
.line > :first-child { flex: 0 0 7.5rem; }
.right { flex: 0 0 2.5rem; text-align: right; font-variant-numeric: tabular-nums; }
.label small { display: inline-block; width: 1.1rem; color: var(--muted-foreground); }

.heading { display: flex; align-items: end; height: 4.5rem; border-bottom: 1px solid var(--input); color: var(--muted-foreground); }
.slopes .heading { padding-left: 56%; white-space: nowrap; }

.harvest, .cell { display: grid; flex: 1; align-self: stretch; justify-items: center; min-width: 0; print-color-adjust: exact; }
.harvest { align-content: end; grid-template-columns: 100%; font-size: 0.7rem; }
.harvest i { width: 60%; border-radius: 3px 3px 0 0; background: var(--straw); }
.cell i { align-self: center; width: min(0.6rem, 70%); aspect-ratio: 1; border-radius: 50%; background: var(--mark); }
.dry { background: var(--drought); }

line { stroke: var(--mark); }
circle { fill: var(--mark); }
text { fill: currentColor; }

.ordinary { --mark: var(--tie); }
.ordinary line { opacity: 0.5; }
.favorite { --mark: var(--loss); }
.leader { --mark: var(--win); }
.pointed { --mark: var(--foreground); }
.favorite, .leader, .pointed { color: var(--mark); font-weight: 700; stroke-width: 2.5; }

@media (max-width: 30rem) {
  .chart { font-size: 0.75rem; }
  .line > :first-child { flex-basis: 6.2rem; }
  .right { flex-basis: 2.1rem; }
  .harvest { font-size: 0.5rem; }
}
