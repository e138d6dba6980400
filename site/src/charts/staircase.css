.everyone { position: absolute; inset-inline: 0; border-top: 1px dashed var(--input); color: var(--muted-foreground) }
.everyone span { position: absolute; right: 0; bottom: 0.1rem; padding-left: 0.3rem; background: var(--card) }

.small-staircase { position: relative; height: 4.5rem; border-bottom: 1px solid var(--border); color: var(--chart-1) }
