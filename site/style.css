@import "stet/look";

/* The build works out the page's colors from this one, a deeper shade of the flag's blue. */
@palette { color: #0b6aa2 }

.sign-in { width: 100%; max-width: 24rem; margin-inline: auto }
.signed-out { visibility: hidden }
.sign-in-again { width: 26rem; border: 0; background: none; box-shadow: none }
.sign-in-again[open] { display: grid; gap: 1rem }
.sign-in-again > .row { order: -1 }
.sign-in-again::backdrop { background: var(--background) }
fieldset[name=code] { display: contents }
.doorway { padding-block-start: 12vh }
.short-form { max-width: 28rem }

.own-account { display: flex; align-items: center; gap: 0.5rem; color: inherit; text-decoration: none }
.year-switch { display: flex; align-items: center; gap: 0.25rem; font-size: 1.125rem }
.limits input { width: 6rem }
