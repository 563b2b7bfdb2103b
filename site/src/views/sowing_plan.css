.totals { display: flex; flex-wrap: wrap; align-items: center; justify-content: space-between; gap: 0.75rem 1.5rem; }
.totals h2 { font-size: 1.7rem; }
.totals .filtered { margin-block-start: 0.35rem; color: var(--foreground); }
.orders { display: flex; flex-wrap: wrap; gap: 0.5rem; margin: 0; padding: 0; list-style: none; }
.orders li { margin: 0; padding: 0.2rem 0.6rem; border-inline-start: 4px solid var(--straw); font-size: 1.05rem; }
.basis { font-size: 0.8rem; }

small { display: block; font-size: 0.78rem; font-weight: 400; white-space: normal; }

/* A name claims room for its longest word, up to the width of ten Ws, and only breaks a wider one. */
.field-name { display: inline-block; max-width: 9.5em; height: auto; color: inherit; font-size: 1rem; font-weight: 600; text-align: start; text-decoration: underline dotted var(--input); white-space: normal; overflow-wrap: break-word; }
.field-name[aria-current="true"] { text-decoration: underline solid var(--straw) 3px; }

/* On paper the rows never turn into cards, so the table gives up some room instead. */
@media print {
  .field-name { font-size: 0.875rem; }
  .sowings :global(th) { white-space: normal; }
  .sowings :global(:is(th, td)) { padding-inline: 0.3rem; }
}

/* At this width the table turns its rows into cards, with the figures in two lines of three. */
@container (width <= 48rem) {
  .sowings :global(tbody tr) { display: grid; grid-template-columns: repeat(3, 1fr); align-items: start; gap: 0.35rem 0.5rem; padding-inline: 0; }
  .sowings :global(tbody tr::before), .sowings :global(tbody tr::after) { display: none; }
  .sowings :global(tbody td) { display: block; padding: 0; text-align: start; }
  .sowings :global(td::before) { position: static; display: block; float: none; width: auto; margin: 0; font-size: 0.75rem; }
  .sowings :global(td:nth-child(-n + 2)::before) { display: none; }
  .sowings :global(td:nth-child(1)) { grid-area: 1 / 1; }
  .sowings :global(td:nth-child(2)) { display: contents; }
  .wheat { grid-area: 1 / 2 / auto / -1; font-size: 1rem; }
  .sowings :global(tr:has(.keeping) td:nth-child(n + 3)) { display: none; }
}
