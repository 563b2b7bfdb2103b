.forgone { max-width: 26rem; margin-block: 0.3rem; padding-inline-start: 0.5rem; border-inline-start: 3px solid var(--straw); font-size: 0.875rem; white-space: normal; }
.forgone span { font-weight: 600; white-space: nowrap; }

/* At this width the plan's rows are cards, and the line goes below a card's figures. */
@container (width <= 48rem) {
  .forgone { grid-column: 1 / -1; order: 1; max-width: none; }
}
