.sample-cards { display: grid; grid-template-columns: repeat(auto-fill, minmax(min(19rem, 100%), 1fr)); gap: 1.25rem; padding: 0; list-style: none }
.sample-card { position: relative; display: grid; gap: 0.9rem; align-content: space-between; margin: 0; transition: border-color 0.15s }
.sample-card:hover { border-color: var(--ring) }
.heading { display: flex; gap: 0.9rem; align-items: center }

h3 { font-family: var(--font-heading); font-size: 1.25rem; line-height: 1.2; overflow-wrap: anywhere }
h3 a { color: inherit; text-decoration: none }

/* The whole card is the link's target. */
h3 a::after { content: ""; position: absolute; inset: 0; z-index: 1 }
