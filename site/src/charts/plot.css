/* --longest is about the width of the longest price, half of which may stick out on the right. */
.plot { container-type: inline-size; position: relative; height: var(--plot-height, 17rem); margin: 1.5rem max(1rem, var(--longest) / 2 - 0.5rem) 1.75rem var(--plot-gutter, 2.25rem); color: var(--chart-1); font-size: 0.78rem; cursor: crosshair; touch-action: pan-y; user-select: none }

.y-tick { position: absolute; inset-inline: 0; border-top: 1px solid var(--border) }
.y-tick.zero { border-color: var(--input) }
.y-tick span, .x-tick { position: absolute; color: var(--muted-foreground); font-size: 0.78rem; font-variant-numeric: tabular-nums; line-height: 1; white-space: nowrap }
.y-tick span { right: calc(100% + 0.5rem); translate: 0 -50% }
.x-tick { top: 0; translate: -50% 0 }

/* A container query can't read a variable, but its em is the container's font size. So that's set to
   the width that all the prices need. With less, every second one is shown, or every third. */
.x-ticks { container-type: inline-size; position: absolute; inset: calc(100% + 0.6rem) 0 auto; font-size: calc(var(--intervals) * (var(--longest) + 2ch)) }

@container (0.5em <= width < 1em) {
  .x-tick:not(:nth-child(2n + 1)) { display: none }
}

@container (width < 0.5em) {
  .x-tick:not(:nth-child(3n + 1)) { display: none }
}

svg { position: absolute; inset: 0; width: 100%; height: 100%; overflow: visible }
polygon { fill: currentColor; opacity: 0.15 }
polyline { fill: none; stroke: currentColor; stroke-width: 2; stroke-linejoin: round; vector-effect: non-scaling-stroke }

.rule { position: absolute; inset-block: 0; border-left: 1px dashed var(--foreground); opacity: 0.5 }
.dot { position: absolute; width: 0.85rem; height: 0.85rem; border: 2px solid var(--card); border-radius: 50%; background: var(--foreground); translate: -50% -50% }
