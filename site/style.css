@import "stet/look";

@palette { color: #8c2f4b; gray: warm }

/* The headings are set like a gallery's labels. */
:root { --font-heading: "Iowan Old Style", "Palatino Linotype", Palatino, Georgia, "Liberation Serif", serif }

.brand { font-family: var(--font-heading); font-size: 1.15rem; white-space: nowrap }

/* The navigation and Sign out are always whole. The person's name gets what room is left, and if the
   device's fonts leave none, the app's name is cut short too. */
.shell > header > .brand { flex: 0 1 auto; min-width: 0 }
.shell > header > nav { flex: none }
.shell > header > .session { flex: 1; flex-wrap: nowrap; justify-content: end }
.session > span { flex: 1; flex-wrap: nowrap; justify-content: end; min-width: 2.25rem; contain: inline-size }
.session :is(button, .avatar) { flex: none }
.brand > span, .user-name { overflow: hidden; text-overflow: ellipsis; white-space: nowrap }

/* On a touch screen that's 360 wide, the usual gap would cut the app's name. */
@media (width <= 48rem) {
  .shell > header { gap: 0.5rem }
}

/* A tablet has room for the buyer's four links only as words. */
@media (48rem < width <= 60rem) {
  .shell > .crowded { gap: 0.5rem; padding-inline: 1rem }
  .crowded nav a { padding-inline: 0.5rem }
  .crowded nav svg { display: none }
}

.lobby { max-width: 28rem; padding-top: 10vh }
.lobby hgroup { text-align: center }
.lobby hgroup svg { display: block; width: 8rem; margin: 0 auto 1.25rem; fill: var(--selected); stroke: var(--chart-1); stroke-width: 2; stroke-linejoin: round }

.sign-in { width: 100%; max-width: 24rem; margin-inline: auto }
.signed-out { visibility: hidden }
.sign-in-again { width: 26rem; border: 0; background: none; box-shadow: none }
.sign-in-again[open] { display: grid; gap: 1rem }
.sign-in-again > .row { order: -1 }
.sign-in-again::backdrop { background: var(--background) }

.settings { display: grid; grid-template-columns: repeat(auto-fill, minmax(min(20rem, 100%), 26rem)); gap: 1.5rem; align-items: start }

/* A narrow column beside a wide one. They stack when there isn't room for both. */
.with-aside { display: flex; flex-wrap: wrap; gap: 1.5rem; align-items: start }
.with-aside > aside { flex: 1 1 20rem; min-width: 0 }
.with-aside > div { flex: 99 1 26rem; min-width: 0 }

/* A long figure takes more of its row, and doesn't run into the next. */
.stats { display: flex; flex-wrap: wrap }
.stats > div { flex: 1 1 8rem; min-width: min-content }

.chart { margin: 0 }
.chart figcaption { display: flex; flex-wrap: wrap; gap: 0.25rem 1.5rem; align-items: baseline; justify-content: space-between; color: var(--muted-foreground) }
.chart :is(h2, strong) { color: var(--foreground) }

.gain { color: var(--success) }
.loss { color: var(--destructive) }

/* There are three lists of notices: the toasts, Stet's own #notices, and those of Stet's that
   private_notices.stet rewords. All of them are placed here. */

/* A notice may list any number of addresses, each of which is one long word. */
.toast { max-height: 50dvh; overflow-y: auto; overflow-wrap: anywhere; align-items: safe center }

/* A notice of a lost answer has only its ×. notice_toasts.stet says why it has an empty button. */
.toast > button:empty { display: none }

/* The reworded notices go above Stet's own. */
.private-notices { position: fixed; z-index: 100; inset: auto 1rem 5.25rem; display: grid; gap: 0.5rem; width: fit-content; margin-inline: auto }

/* Stet's own notices keep to the left of the toasts, so that neither hides the other. */
@media (width > 48rem) {
  #notices { right: 23rem; max-width: calc(100vw - 24rem) }
}

/* At this width the look has the navigation along the bottom, and the pad may be scrolled to anywhere
   above it. So notices go over the app's name, short of Sign out, and two lines fit within the top bar. */
@media (width <= 48rem) {
  .toasts, .private-notices { --over-the-name: var(--top) 5.75rem auto 0.5rem; width: auto }
  .toasts { --top: -0.25rem; --toasts-inset: var(--over-the-name) }  /* The list begins with a gap of 0.5rem. */
  .private-notices { --top: 0.25rem; inset: var(--over-the-name) }
  .toast { min-height: 2.75rem; padding-block: 0.25rem; line-height: 1.2 }
}
