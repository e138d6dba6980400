.picture { display: grid; flex: none; place-items: center; width: 4rem; height: 4rem; overflow: hidden; border-radius: 0.75rem }
.picture :global(svg) { width: 1.9rem; height: 1.9rem; stroke-width: 1.5 }

.tint-1 { background: var(--tint-1); color: var(--ink-1) }
.tint-2 { background: var(--tint-2); color: var(--ink-2) }
.tint-3 { background: var(--tint-3); color: var(--ink-3) }
.tint-4 { background: var(--tint-4); color: var(--ink-4) }
.tint-5 { background: var(--tint-5); color: var(--ink-5) }
.tint-6 { background: var(--tint-6); color: var(--ink-6) }
