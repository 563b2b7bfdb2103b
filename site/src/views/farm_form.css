.farm { display: grid; grid-template-columns: minmax(0, 1fr); gap: 0.85rem; }
header { display: flex; align-items: center; justify-content: space-between; gap: 0.5rem; outline: none; }
h3 { padding-top: 0.75rem; border-top: 1px solid var(--border); font-size: 1.05rem; }
fieldset { display: grid; gap: 0.5rem; }
legend { font-size: inherit; font-weight: 500; }
select { width: 100%; }

.soils { display: grid; grid-template-columns: repeat(4, minmax(0, 1fr)); gap: 0.4rem; }
.soils button { display: grid; grid-template-columns: 100%; gap: 0.35rem; padding: 0; background: none; font-size: 0.8rem; text-align: center; white-space: nowrap; }
.soils button[aria-pressed="true"] { font-weight: 700; }
.soils button[aria-pressed="true"] .swatch { outline: 2px solid var(--foreground); outline-offset: 1px; }

/* Each swatch is a patch of plowed ground. */
.swatch {
  height: 2.6rem;
  border-radius: 0.5rem;
  background: repeating-linear-gradient(115deg, transparent 0 7px, #0002 7px 9px), var(--soil);
}

.current-traits { font-size: 0.72rem; }

.segmented { display: flex; width: 100%; }
.segmented button { flex: 1; }
