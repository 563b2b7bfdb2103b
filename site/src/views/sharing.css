.share { width: 100%; margin-top: 0.5rem; }
.notice { display: flex; flex-wrap: wrap; align-items: center; gap: 0.5rem; padding-block: 0.6rem; background: var(--drought); }
.notice p { flex: 1 1 16rem; }
