/* The buttons have a fixed size, so that a new name moves nothing from under the next click.
   The text shrinks a little where a word of ten letters wouldn't fit. */
.fields { display: grid; grid-template-columns: repeat(auto-fit, minmax(6rem, 1fr)); gap: 0.35rem; }
.fields button { container-type: inline-size; height: 2.25rem; padding: 0 0.05rem; font-size: 0.8rem; line-height: 1.15; }
.fields span { display: -webkit-box; overflow: hidden; -webkit-box-orient: vertical; -webkit-line-clamp: 2; font-size: min(1em, 12.3cqi); white-space: normal; overflow-wrap: anywhere; }
.fields button[aria-pressed="true"] { border-color: var(--straw); background: var(--straw); color: var(--on-straw); }

.details { display: grid; grid-template-columns: minmax(0, 1fr) 4rem; grid-auto-flow: column; align-items: end; gap: 0.5rem; outline: none; }

@media (max-width: 60rem) {
  .fields { grid-template-columns: repeat(auto-fit, minmax(min(6rem, 30%), 1fr)); }
  .fields button { height: 2.75rem; font-size: 0.875rem; }
}
