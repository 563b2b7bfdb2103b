.evidence { width: min(46rem, 100vw - 1.5rem); max-width: none; }
header { display: flex; align-items: center; justify-content: space-between; gap: 1rem; }
.summary { margin-block: 0.25rem 0.75rem; }
.dry-year { margin-inline: -0.35rem; padding: 0.15rem 0.35rem; border-radius: 0.3rem; background: var(--drought); }
