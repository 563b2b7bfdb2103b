.verdict { display: flex; flex-direction: column; gap: 0.4rem; border: none; background: var(--forest); color: var(--cream); print-color-adjust: exact; }
.eyebrow { color: #c5d3ae; font-size: 0.75rem; font-weight: 600; letter-spacing: 0.09em; text-transform: uppercase; }
.answer { display: grid; gap: 0.5rem; justify-items: start; margin-bottom: auto; }
h2 { font-size: 2rem; line-height: 1.1; }
.figure { color: var(--straw); font-size: 1.6rem; }
.rivals span { display: block; text-wrap: pretty; }

ul { display: grid; gap: 0.5rem; margin: 0.5rem 0 0; padding: 0.75rem 0 0; border-top: 1px solid #ffffff2e; }
ul:empty { display: none; }
li { display: flex; gap: 0.6rem; margin: 0; text-wrap: pretty; }
li :global(svg) { flex: none; margin-top: 0.2rem; color: var(--straw); }
