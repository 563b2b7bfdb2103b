@import "stet/look";

@palette { color: #3f6b35; gray: warm }

/* The styles that are shared. Each view has the rest of its own in a file beside it. */
:root {
  --font-heading: "Iowan Old Style", "Palatino Linotype", Palatino, Georgia, "Liberation Serif", serif;
  --paper: light-dark(#f7f2e6, #171612);
  --straw: #e6b94d;
  --on-straw: #33260a;
  --forest: #24402b;
  --cream: #f4efdd;
  --drought: light-dark(#fbeecb, #3d3218);
  --win: light-dark(#1f7050, #6fcf9f);
  --tie: light-dark(#a29a88, #8b8576);
  --loss: light-dark(#b5481c, #f09468);
}

body { background: var(--paper); }
h1, h2, h3, p { margin: 0; overflow-wrap: anywhere; }
h2, h3 { font-family: var(--font-heading); }
h2 { font-size: 1.45rem; }

button.straw { border: none; background: var(--straw); color: var(--on-straw); font-weight: 600; }

.win { --outcome: var(--win); }
.tie { --outcome: var(--tie); }
.loss { --outcome: var(--loss); }

.soil-sand { --soil: light-dark(#ecd59b, #6f6035); }
.soil-loam { --soil: light-dark(#c9a877, #594429); }
.soil-clay_loam { --soil: light-dark(#cf9673, #5f3b27); }
.soil-clay { --soil: light-dark(#a89e99, #413b39); }

.panel {
  min-width: 0;
  padding: 1.25rem;
  border: 1px solid var(--border);
  border-radius: 0.9rem;
  background: var(--card);
}

:is(.panel, .evidence) table { --row-background: transparent; }
:is(.panel, .evidence) :is(th, td) { padding-inline: 0.45rem; }

.masthead, .workspace { max-width: 86rem; margin-inline: auto; padding-inline: 1.25rem; }

.workspace { display: grid; grid-template-columns: 18.5rem minmax(0, 1fr); gap: 1.25rem; align-items: start; }
.workspace > main { padding: 0; --gap: 1.25rem; }

.overview { display: flex; flex-wrap: wrap; gap: 1.25rem; }
.overview > :first-child { flex: 2 1 18rem; }
.overview > :last-child { flex: 3 1 27rem; }

@media screen and (min-width: 60.01rem) and (min-height: 42rem) {
  .workspace > aside { position: sticky; top: 1rem; max-height: calc(100dvh - 2rem); overflow-y: auto; }
}

@media (max-width: 60rem) {
  .workspace { grid-template-columns: minmax(0, 1fr); }
  .masthead, .workspace { padding-inline: 0.75rem; }
  .panel { padding: 1rem; }
}
