.filters { display: grid; grid-template-columns: repeat(auto-fit, minmax(6.2rem, 1fr)); gap: 0.6rem 0.75rem; padding-block: 0.9rem; outline: none; }
select { width: 100%; min-width: 0; }
.is-set select { border-color: var(--primary); background-color: var(--selected); font-weight: 600; }
p { grid-column: 1 / -1; font-size: 0.8rem; }
b { color: var(--foreground); }
button { font-size: inherit; }
