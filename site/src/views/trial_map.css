.atlas { display: grid; gap: 0.9rem; grid-template-rows: auto 1fr; }

.map { display: grid; grid-template: repeat(4, minmax(2.9rem, 1fr)) auto / auto 1fr; column-gap: 0.5rem; font-size: 0.75rem; }
.soil-name { align-self: center; width: min-content; color: var(--muted-foreground); line-height: 1.1; }

.band {
  position: relative;
  background: repeating-linear-gradient(115deg, transparent 0 9px, #0000000d 9px 11px), var(--soil);
  print-color-adjust: exact;
}
.band.soil-sand { border-radius: 0.6rem 0.6rem 0 0; }
.band.soil-clay { border-radius: 0 0 0.6rem 0.6rem; }

.ground { position: absolute; inset: 0; cursor: crosshair; }

.window { position: absolute; inset-block: 2px; border-radius: 0.5rem; background: light-dark(#fffdf5e6, #0f120cd0); transition: left 0.2s, right 0.2s; }

.wheel { position: absolute; top: 50%; width: min(7.6%, 2.3rem); border-radius: 50%; translate: -50% -50%; cursor: help; }
.wheel svg { display: block; width: 100%; pointer-events: none; }
circle { fill: none; stroke: light-dark(#ffffff80, #ffffff26); stroke-width: 7; transition: stroke 0.2s; }
.near circle { stroke: light-dark(#ddd4bd, #4b4a40); }
.near .counted { stroke: var(--win); }

.home {
  position: absolute;
  top: 0;
  z-index: 1;
  display: grid;
  place-items: center;
  width: 1.5rem;
  height: 1.5rem;
  border-radius: 50%;
  background: var(--foreground);
  color: var(--background);
  translate: -50% -70%;
  transition: left 0.2s;
}

.axis { position: relative; grid-column: 2; height: 1.3rem; color: var(--muted-foreground); }
.axis span { position: absolute; bottom: 0; translate: -50%; white-space: nowrap; }

.sites { margin: 0; padding: 0; border: none; font-size: 0.8rem; }
.sites summary { padding-block: 0; }
.sites > div { max-height: 12rem; margin-top: 0.5rem; overflow-y: auto; }
.sites h3 { font-size: 1rem; }
.sites ul { margin: 0.25rem 0 0.75rem; padding: 0; list-style: none; }
.sites li { margin: 0; }
