.rank {
  display: inline-grid;
  place-items: center;
  width: 1.9rem;
  height: 1.9rem;
  border-radius: 50%;
  background: var(--secondary);
  font-weight: 600;
}
.rank.first { background: var(--straw); color: var(--on-straw); }

.no-rank { font-size: 0.75rem; }

.variety { display: inline-grid; line-height: 1.3; }
.name { justify-self: start; color: inherit; font-size: 1rem; font-weight: 600; text-decoration: underline dotted var(--input); }
.traits { font-size: 0.75rem; font-weight: 400; }
.spread { display: inline-flex; align-items: center; gap: 0.75rem; }

/* A figure that may be luck isn't given the colors of a result. */
.unranked { border: 1px dashed var(--tie); background: none; }
.unranked :global(.gain) { --win: var(--muted-foreground); --loss: var(--muted-foreground); }

/* Where the table is tight, it gives up some room so that it needn't scroll. */
@container (width < 55rem) {
  .traits { width: 9.5rem; white-space: normal; }
  .spread { gap: 0.25rem; --strip-width: 120px; }
}

/* At this width the table turns its rows into cards, which are laid out here in three lines. */
@container (width <= 48rem) {
  .standings :global(tbody tr) {
    display: grid;
    grid-template:
      "rank name name name pick"
      ". gain gain gain gain"
      ". tally trials dry dry" / auto 1.4fr 0.7fr 1fr auto;
    gap: 0.35rem 0.5rem;
    padding-inline: 0;
  }

  .standings :global(tbody td) { display: block; padding: 0; }
  .standings :global(td::before) { position: static; display: block; float: none; width: auto; margin: 0; font-size: 0.75rem; }
  .standings :global(td:nth-child(-n + 2)::before) { display: none; }
  .standings :global(td:nth-child(1)) { grid-area: rank; }
  .standings :global(td:nth-child(2)) { grid-area: name; }
  .standings :global(td:nth-child(3)) { grid-area: gain; }
  .standings :global(td:nth-child(4)) { grid-area: tally; }
  .standings :global(td:nth-child(5)) { grid-area: trials; }
  .standings :global(td:nth-child(6)) { grid-area: dry; }
  .standings :global(td:nth-child(7)) { grid-area: pick; }

  .traits { width: auto; text-wrap: balance; }
  .spread { flex-direction: row-reverse; gap: 1rem; font-size: 1.25rem; --strip-width: 180px; }
}
