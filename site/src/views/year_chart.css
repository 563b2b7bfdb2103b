.year-chart { display: flex; }
.scale { flex: none; text-anchor: end; }
.plot { flex: 1; min-width: 0; }

text { fill: var(--muted-foreground); font-size: 10px; }
.year { text-anchor: middle; font-size: 9.5px; }
.caption { font-weight: 600; }
.last { text-anchor: end; }

.drought { fill: var(--drought); }
line { stroke: var(--border); }
.zero { stroke: var(--input); }
circle { fill: var(--outcome); fill-opacity: 0.8; stroke: var(--card); }
