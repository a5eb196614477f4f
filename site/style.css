@import "stet/look";

/* Glacier blue, which leaves red and amber for what needs attention. */
@palette { color: #1d6a96; gray: cool }

:root {
  --safe: light-dark(#17704f, #5fd0a2);
  --tight: light-dark(#945a00, #f0b650);
  --short: light-dark(#bf2c1c, #ff8575);
  --failed: light-dark(#7b2fb0, #cf9bf5);
}

.sign-in { width: 100%; max-width: 24rem; margin-inline: auto }
.sign-in .emblem { width: 2.5rem; height: 2.5rem; color: var(--primary-text) }
.signed-out { visibility: hidden }
.sign-in-again { width: 26rem; border: 0; background: none; box-shadow: none }
.sign-in-again[open] { display: grid; gap: 1rem }
.sign-in-again > .row { order: -1 }
.sign-in-again::backdrop { background: var(--background) }

/* Just above a phone's width, the six links only fit in the bar without their icons. */
@media (48rem < width < 56rem) { .shell > header nav svg { display: none } }

.form-dialog { width: 30rem }
.form-dialog > h2 { margin-bottom: 1rem }
.pair { display: grid; grid-template-columns: repeat(2, minmax(0, 1fr)); gap: .75rem; align-items: start }
.picker { display: grid; gap: .35rem }
.pencil { width: .8em; height: .8em; margin-inline-start: .4em; opacity: .6 }

/* A tinted box with a heading and a few lines, in one of the look's tones. */
.notice {
  --tint: var(--muted-foreground);
  display: grid;
  gap: .4rem;
  justify-items: start;
  padding: .75rem 1rem;
  border-radius: var(--radius);
  background: color-mix(in srgb, var(--tint) 10%, var(--background));
  color: var(--foreground);
}
.notice.success { --tint: var(--safe) }
.notice.warning { --tint: var(--tight) }
.notice.danger { --tint: var(--short) }
.notice > strong { color: var(--tint) }
.notice ul { margin: 0; padding-inline-start: 1.1rem }

.attention { display: flex; flex-wrap: wrap; align-items: center; gap: .4rem 1.25rem }
.attention .badge { background: var(--background) }
.booking-link { color: inherit; text-decoration: none }
h1 .badge { vertical-align: middle; letter-spacing: 0 }

/* The map's buttons are at its top and a long notice scrolls, so that they stay in view. */
.map .zoomable-buttons { inset: .5rem auto auto .5rem }
@media screen { .attention, .shortages { max-height: 10rem; overflow-y: auto } }

/* A map with a panel or a form beside it. On a phone they're stacked. */
.with-panel, .with-form { display: grid; grid-template-columns: minmax(0, 1fr); gap: 1.5rem; align-items: start }
@media (min-width: 60rem) {
  .with-panel { grid-template-columns: minmax(0, 1fr) 20rem }
  .with-form { grid-template-columns: 22rem minmax(0, 1fr) }
}

/* Any name or text that people type may be one long word, such as a link. */
main, dialog, [role=tooltip] { overflow-wrap: anywhere }

/* The bar has only one line, so a person's own name gives way there. */
.brand { white-space: nowrap }
.shell > header > .account { flex-shrink: 1000; min-width: 3.5rem }
.account > .wide-only { max-width: 14rem; overflow: hidden; text-overflow: ellipsis }

.station-card { --gap: .5rem; padding: 1rem }
