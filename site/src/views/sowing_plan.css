.totals { display: flex; flex-wrap: wrap; align-items: center; justify-content: space-between; gap: 0.75rem 1.5rem; }
.totals h2 { font-size: 1.7rem; }
.orders { display: flex; flex-wrap: wrap; gap: 0.5rem; margin: 0; padding: 0; list-style: none; }
.orders li { margin: 0; padding: 0.5rem 0.8rem; border-radius: 0.6rem; background: var(--forest); color: var(--cream); print-color-adjust: exact; }
.orders b { color: var(--straw); }
.basis { font-size: 0.8rem; }

small { display: block; font-size: 0.78rem; font-weight: 400; white-space: normal; }
.field-name { height: auto; color: inherit; font-size: 1rem; font-weight: 600; text-align: start; text-decoration: underline dotted var(--input); white-space: normal; overflow-wrap: anywhere; }
.field-name[aria-current="true"] { text-decoration: underline solid var(--straw) 3px; }

/* At this width the table turns its rows into cards, with the figures in two lines of three. */
@container (width <= 48rem) {
  .sowings :global(tbody tr) { display: grid; grid-template-columns: repeat(3, minmax(0, 1fr)); align-items: start; gap: 0.35rem 0.5rem; padding-inline: 0; }
  .sowings :global(tbody td) { display: block; padding: 0; text-align: start; }
  .sowings :global(td::before) { position: static; display: block; float: none; width: auto; margin: 0; font-size: 0.75rem; }
  .sowings :global(td:nth-child(-n + 2)::before) { display: none; }
  .sowings :global(td:nth-child(1)) { grid-column: auto; }
  .sowings :global(td:nth-child(2)) { grid-column: span 2; font-size: 1rem; }
  .sowings :global(tr:has(.keeping) td:nth-child(n + 3)) { display: none; }
}
