.gain { font-variant-numeric: tabular-nums; }
.up { color: var(--win); }
.down { color: var(--loss); }

.dry { display: inline-grid; line-height: 1.3; }

.strip { width: var(--strip-width, 150px); flex: none; overflow: visible; }
.zero { stroke: var(--input); }
.dot { fill: var(--outcome); opacity: 0.6; }
.average { stroke: var(--foreground); stroke-width: 2.5; stroke-linecap: round; }

.tally { display: inline-grid; gap: 0.2rem; min-width: 5.5rem; font-variant-numeric: tabular-nums; }
.bar { display: flex; height: 5px; border-radius: 3px; overflow: hidden; background: var(--secondary); }
.bar i { background: var(--outcome); }
