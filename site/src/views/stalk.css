.stalk { color: var(--stalk, var(--straw)); }
.stem { fill: none; stroke: currentColor; stroke-width: 1.3; }
.leaf { fill: currentColor; opacity: 0.7; }
.grain { fill: currentColor; stroke: color-mix(in srgb, currentColor, black 25%); stroke-width: 0.4; }
