.masthead { display: flex; align-items: end; justify-content: space-between; gap: 2rem; padding-top: 0.75rem; }
hgroup { padding-block: 0.75rem 1.25rem; }
h1 { font-size: clamp(1.75rem, 3.6vw, 2.6rem); }
p { font-size: 1rem; }
svg { flex: none; width: min(26rem, 32%); margin-right: 1rem; }
.behind { --stalk: #9aa657; opacity: 0.6; }
