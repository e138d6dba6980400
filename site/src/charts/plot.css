.plot { position: relative; height: var(--plot-height, 17rem); margin: 1.5rem 1rem 1.75rem var(--plot-gutter, 2.25rem); color: var(--chart-1); font-size: 0.78rem; cursor: crosshair; touch-action: pan-y; user-select: none }

.y-tick { position: absolute; inset-inline: 0; border-top: 1px solid var(--border) }
.y-tick.zero { border-color: var(--input) }
.y-tick span, .x-tick { position: absolute; color: var(--muted-foreground); font-variant-numeric: tabular-nums; white-space: nowrap }
.y-tick span { right: calc(100% + 0.5rem); translate: 0 -50% }
.x-tick { top: calc(100% + 0.4rem); translate: -50% 0 }

svg { position: absolute; inset: 0; width: 100%; height: 100%; overflow: visible }
polygon { fill: currentColor; opacity: 0.15 }
polyline { fill: none; stroke: currentColor; stroke-width: 2; stroke-linejoin: round; vector-effect: non-scaling-stroke }

.rule { position: absolute; inset-block: 0; border-left: 1px dashed var(--foreground); opacity: 0.5 }
.dot { position: absolute; width: 0.85rem; height: 0.85rem; border: 2px solid var(--card); border-radius: 50%; background: var(--foreground); translate: -50% -50% }
