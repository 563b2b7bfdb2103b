.rank {
  display: inline-grid;
  place-items: center;
  width: 1.9rem;
  height: 1.9rem;
  border-radius: 50%;
  background: var(--secondary);
  font-weight: 600;
}
.rank.first { background: var(--straw); color: var(--on-straw); }

.variety { display: inline-grid; line-height: 1.3; }
.name { justify-self: start; color: inherit; font-size: 1rem; font-weight: 600; text-decoration: underline dotted var(--input); }
.traits { font-size: 0.75rem; font-weight: 400; }
.spread { display: inline-flex; align-items: center; gap: 0.75rem; }

/* A figure that may be luck isn't given the colors of a result. */
.unranked { border-style: dashed; background: none; --win: var(--muted-foreground); --loss: var(--muted-foreground); }
