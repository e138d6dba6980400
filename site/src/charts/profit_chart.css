.band { position: absolute; inset-block: 0; min-width: 2px; border-bottom: 3px solid var(--success-mark); background: color-mix(in oklab, var(--success-mark) 9%, transparent) }

.curves { position: absolute; inset: 0 }
.above { color: var(--success-mark); clip-path: inset(-4px -4px calc(100% - var(--zero))) }
.below { color: var(--input); clip-path: inset(var(--zero) -4px -4px) }

/* This is centered on its price, unless it would then stick out of the chart. */
.best { position: absolute; left: var(--across); z-index: 1; padding: 0.1rem 0.5rem; border-radius: 1rem; background: var(--success); color: var(--card); font-weight: 600; white-space: nowrap; translate: clamp(0px - var(--across), -50%, 100cqw - var(--across) - 100%) calc(-100% - 0.55rem) }
