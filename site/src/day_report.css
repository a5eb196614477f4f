h2 { margin-top: .25rem; font-size: .75rem; letter-spacing: .05em; text-transform: uppercase; color: var(--muted-foreground) }
ul { display: grid; gap: .7rem; margin: 0; padding: 0; list-style: none }
li { display: grid; margin: 0 }

.volcanoes li { grid-template-columns: 1fr auto; gap: .2rem .5rem; --tone: var(--safe) }
.volcanoes .tight { --tone: var(--tight) }
.volcanoes .short { --tone: var(--short) }
.figure { color: var(--tone); font-variant-numeric: tabular-nums }

.allowance { grid-column: 1 / -1 }

.bars { grid-column: 1 / -1; display: flex; column-gap: min(6px, 1%) }
.bars i { position: relative; flex: 1; height: 6px; border-radius: 2px; background: var(--border) }
.bars .on { background: var(--tone) }
.bars .needed::after { content: ""; position: absolute; inset: -3px -3px -3px auto; width: 2px; background: var(--foreground) }

.silent strong { color: var(--short) }
.failed strong { color: var(--failed) }
