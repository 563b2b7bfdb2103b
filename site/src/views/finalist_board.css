.cards { display: grid; grid-template-columns: repeat(auto-fit, minmax(17rem, 1fr)); gap: 1rem; }
.invitation { display: grid; justify-items: center; gap: 0.75rem; padding-block: 3.5rem; text-align: center; }
.matchups { margin: 0; padding: 0; list-style: none; }
.matchups li { margin: 0; padding-block: 0.55rem; border-top: 1px solid var(--border); }
