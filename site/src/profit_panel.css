/* Both charts get the same gutter, so that their prices line up. */
.outlook { --plot-gutter: 4rem; --plot-height: 11rem; gap: 1.5rem }
.alert { max-width: none }

.profit-card { --plot-height: 15rem }
figcaption { padding-bottom: 0.75rem }  /* for the label of a best price at the chart's very top */
h2 .badge { margin-left: 0.6rem }

.stats > .ranges { flex: 2 1 16rem }

/* A figure or a range is broken only if it's wider than a phone. */
.stats dd, .ranges span { max-width: calc(100vw - 2rem); overflow-wrap: break-word }
.ranges span { display: inline-block; width: max-content }
.several dd { font-size: 1.25rem; line-height: 1.75 }

/* This ends the page on a phone, so if it shrank without its sums, the box would jump as it's typed in. */
aside { position: sticky; top: 4.5rem; min-height: 35rem; align-content: start }
aside :global([type=search]) { background-image: none }  /* The look would draw a magnifying glass. */

.sums { display: grid; grid-template-columns: 1fr; gap: 0.35rem; font-variant-numeric: tabular-nums }
.sums div { display: flex; gap: 1rem; align-items: baseline; justify-content: space-between }
.sums :is(dt, dd) { margin: 0 }
.total { margin-bottom: 0.9rem; padding-top: 0.35rem; border-top: 1px solid var(--border); font-weight: 600 }
.total dt { color: var(--foreground); font-weight: inherit }
.total:last-child { margin-bottom: 0; font-size: 1.15rem }
