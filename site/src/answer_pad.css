.pad h2 { font-family: var(--font-heading); font-size: 1.45rem; line-height: 1.25 }

/* The buttons are large enough for a till's touch screen. */
button { height: 3rem; font-size: 1.05rem }

/* A row has four prices, since five and their gaps never fit, or fewer if they're long. */
.quick-prices { display: flex; flex-wrap: wrap; gap: 0.5rem }
.quick-prices button { flex: 1 1 20%; min-width: max-content; padding-inline: 0.25rem; border-color: transparent; background: var(--selected); color: var(--primary-text); font-weight: 600 }
.quick-prices button:hover { border-color: var(--ring) }
.no-interest { width: 100% }

/* This keeps its line while it's empty, so the pad doesn't jump at each tap. */
.saving { min-height: 1lh; margin-block: -0.5rem; font-weight: 600 }

form { display: grid; grid-template-columns: minmax(0, 1fr) auto; gap: 0.5rem; align-items: start }
form :global(.input) { height: 3rem; font-size: 1.05rem }
form button { margin-top: 1.65rem }
