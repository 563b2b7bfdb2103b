/* The buttons have a fixed size, so that a new name moves nothing from under the next click. */
.fields { display: grid; grid-template-columns: repeat(auto-fit, minmax(4.6rem, 1fr)); gap: 0.35rem; }
.fields button { height: 2.25rem; padding: 0 0.3rem; font-size: 0.8rem; line-height: 1.15; }
.fields span { display: -webkit-box; overflow: hidden; -webkit-box-orient: vertical; -webkit-line-clamp: 2; white-space: normal; overflow-wrap: anywhere; }
.fields button[aria-pressed="true"] { border-color: var(--straw); background: var(--straw); color: var(--on-straw); }

.details { display: grid; grid-template-columns: minmax(0, 1fr) 4rem; grid-auto-flow: column; align-items: end; gap: 0.5rem; outline: none; }

@media (max-width: 60rem) {
  .fields { grid-template-columns: repeat(auto-fit, minmax(5.5rem, 1fr)); }
  .fields button { height: 2.75rem; font-size: 0.875rem; }
}
