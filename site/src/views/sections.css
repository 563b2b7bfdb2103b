.tabs { font-size: 1rem; }
.contents { padding: 0; --gap: 1rem; }

.tray {
  position: sticky;
  bottom: 1rem;
  z-index: 3;
  display: flex;
  align-items: center;
  gap: 1rem;
  width: fit-content;
  margin-inline: auto;
  padding: 0.5rem 0.5rem 0.5rem 1rem;
  border-radius: 0.8rem;
  background: var(--forest);
  color: var(--cream);
  box-shadow: 0 6px 24px #0005;
}
.tray small { display: block; color: inherit; opacity: 0.8; }
.tray button { flex: none; }

/* The labels wrap, so that all four tabs stay in sight on a phone. */
@media (max-width: 32rem) {
  .tabs { gap: 0.75rem; font-size: 0.875rem; }
  .tabs :global([role="tab"]) { flex: 1 1 auto; height: auto; min-height: 2.75rem; padding-inline: 0; line-height: 1.15; white-space: normal; }
}
