.terms { display: grid; grid-template-columns: minmax(10.5rem, 1fr) 1fr 1fr 1.5fr; align-items: end; gap: 0.75rem 1rem; padding-block: 0.9rem; }
legend { margin-bottom: 0.375rem; padding: 0; font-size: inherit; font-weight: 500; }
.segmented { display: flex; width: 100%; }
.segmented button { flex: 1; }
.proven { align-items: center; min-height: 2rem; }

@media (max-width: 45rem) {
  .terms { grid-template-columns: 1fr 1fr; }
  fieldset, .proven { grid-column: 1 / -1; }
}
