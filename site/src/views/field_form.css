.fields { display: flex; flex-wrap: wrap; gap: 0.35rem; }
.fields button { flex: 1 1 auto; height: auto; min-height: 2.25rem; padding: 0.2rem 0.6rem; white-space: normal; overflow-wrap: anywhere; }
.fields button[aria-pressed="true"] { border-color: var(--straw); background: var(--straw); color: var(--on-straw); }

.details { display: grid; grid-template-columns: minmax(0, 1fr) 4rem; grid-auto-flow: column; align-items: end; gap: 0.5rem; outline: none; }

@media (max-width: 60rem) {
  .fields button { min-width: 2.75rem; min-height: 2.75rem; }
}
