.filters { display: flex; flex-wrap: wrap; gap: 0.6rem 0.75rem; padding-block: 0.9rem; outline: none; }
label { flex: 1 1 6rem; }
select { width: 100%; min-width: 0; }
.is-set select { border-color: var(--primary); background-color: var(--selected); font-weight: 600; }
p { flex-basis: 100%; font-size: 0.8rem; }
b { color: var(--foreground); }
button { font-size: inherit; }
