@import "stet/look";

/* Glacier blue, which leaves red and amber for what needs attention. */
@palette { color: #1d6a96; gray: cool }

.sign-in { width: 100%; max-width: 24rem; margin-inline: auto }
.sign-in .emblem { width: 2.5rem; height: 2.5rem; color: var(--primary-text) }
.signed-out { visibility: hidden }
.sign-in-again { width: 26rem; border: 0; background: none; box-shadow: none }
.sign-in-again[open] { display: grid; gap: 1rem }
.sign-in-again > .row { order: -1 }
.sign-in-again::backdrop { background: var(--background) }
fieldset[name=code] { display: contents }
