input { width: 100%; }
.reading { display: flex; justify-content: space-between; }
.reading b { color: var(--primary-text); font-variant-numeric: tabular-nums; }
