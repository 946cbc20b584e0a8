@import "stet/look";

/* Outfield green, on the warm gray of a paper scorebook. */
@palette { color: #1d6b3f; gray: warm }

/* A name or a reason may be one long word. Tables scroll instead, so that no number is split. */
body { overflow-wrap: anywhere }
table { overflow-wrap: normal }

.narrow-form { max-width: 28rem }

.sign-in { width: 100%; max-width: 24rem; margin-inline: auto }
.signed-out { visibility: hidden }
.sign-in-again { width: 26rem; border: 0; background: none; box-shadow: none }
.sign-in-again[open] { display: grid; gap: 1rem }
.sign-in-again > .row { order: -1 }
.sign-in-again::backdrop { background: var(--background) }
fieldset[name=code] { display: contents }

/* Each team's book has its own ink, wherever the two are side by side. */
.away-book { background: light-dark(#d9e7fb, #1d3557); color: light-dark(#17427e, #bcd6fb) }
.home-book { background: light-dark(#fadcdc, #55222a); color: light-dark(#8f1d2c, #fbc4c9) }
