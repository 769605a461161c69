.specimen { grid-column: 1 / -1; width: 100%; height: auto; border-radius: 0.6rem; background: #ffffff0a; cursor: ew-resize; touch-action: none; user-select: none; }
.wing { fill: var(--hue); }
.vein { fill: none; stroke: #0003; stroke-width: 0.7; }
.kernel { fill: color-mix(in srgb, var(--hue) 35%, #2b1608); stroke: #fff; stroke-width: 2; }
.tiny { stroke-width: 7; }
.shine { fill: #fff5; }
.handle { fill: #fff; stroke: #171311; stroke-width: 2; }
text { fill: var(--muted-foreground); font-size: 10px; text-anchor: middle; }
