.method { display: grid; grid-template-columns: repeat(auto-fit, minmax(14rem, 1fr)); gap: 1rem 2rem; padding: 1rem 0.25rem 2.5rem; }
h3 { margin-bottom: 0.25rem; font-size: 1.1rem; }
p { color: var(--muted-foreground); }
