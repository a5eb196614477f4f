.calendar { overflow-x: auto }
.calendar h2 { position: sticky; left: 0; margin: .5rem 0; font-size: .75rem; letter-spacing: .05em; text-transform: uppercase; color: var(--muted-foreground) }
.heading { position: sticky; left: 0; margin: .5rem 0 .2rem; gap: .25rem 1rem }
.heading label { margin-inline-end: auto }

.lane { display: grid; grid-template-columns: 9.5rem repeat(28, minmax(0, 1fr)); min-width: 58rem; min-height: 1.75rem }
.lane > * { grid-row: 1 }
.title { position: sticky; left: 0; z-index: 1; grid-column: 1; display: flex; align-items: center; justify-content: space-between; gap: .3rem; padding-inline-end: .5rem; background: var(--background) }
.title small { white-space: nowrap }

.date { display: grid; justify-items: center; padding: .15rem 0; border-radius: var(--radius); font-weight: 600; line-height: 1.2 }
.date small { font-weight: 400; opacity: .75 }
.date.today { background: var(--primary); color: var(--primary-foreground) }

.count { display: grid; place-items: center; margin: 1px; border-radius: 3px; text-decoration: none; color: var(--safe); background: color-mix(in srgb, var(--safe) 12%, var(--background)) }
.count.reduced { color: var(--foreground); font-weight: 700; background: color-mix(in srgb, gold 26%, var(--background)) }
.count.tight { color: var(--foreground); font-weight: 700; background: color-mix(in srgb, darkorange 48%, var(--background)) }
.count.short { color: var(--background); font-weight: 700; background: var(--short) }
.count.allowed { border: 1.5px dashed var(--foreground) }
.count:hover { outline: 2px solid var(--primary) }

.station, .failure { border-top: 1px solid var(--border) }
.slot { display: grid; border-inline-start: 1px solid color-mix(in srgb, var(--border) 50%, transparent) }
.slot.weekend { background: var(--muted) }
.slot.failed { background: color-mix(in srgb, var(--failed) 16%, var(--background)) }
.slot a { display: grid; place-items: center; text-decoration: none }
.slot a:hover::after { content: "+" }

.bar { margin: 3px 1px; padding: 0 .4rem; overflow: hidden; border-radius: 4px; font-size: .75rem; line-height: 1.35rem; white-space: nowrap; text-overflow: ellipsis; text-decoration: none; color: var(--background); background: var(--safe) }
.bar.under_way { background: var(--primary-text) }
.bar.overlaps { background: var(--tight) }
.bar.unsafe { background: var(--short) }
.bar.overdue { background: repeating-linear-gradient(135deg, var(--short) 0 5px, color-mix(in srgb, var(--short) 70%, var(--foreground)) 5px 10px) }
.bar.failed { background: var(--failed) }
.bar.restored { background: var(--muted-foreground) }

.key { display: flex; align-items: center; gap: .25rem; color: var(--muted-foreground) }
.key i { width: 1rem; height: .75rem }
