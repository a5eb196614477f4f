.picker-row { --gap: .35rem; flex-wrap: nowrap }
.picker-row input { width: 9.5rem }

.strip { display: grid; grid-auto-flow: column; grid-auto-columns: minmax(3.4rem, 1fr); gap: .3rem; overflow-x: auto }
.strip button { display: grid; justify-items: center; justify-content: center; align-content: start; gap: 0; padding: .35rem 0; border-radius: var(--radius); background: var(--muted); line-height: 1.3 }
.strip small { font-size: .75rem; color: var(--muted-foreground) }
.strip .busy .state { color: var(--primary-text); font-weight: 600 }
.strip .short { background: color-mix(in srgb, var(--short) 13%, var(--background)) }
.strip .short .state { color: var(--short); font-weight: 600 }
.strip .allowed:not(:focus-visible) { outline: 1px dashed var(--muted-foreground); outline-offset: -1px }
.strip [aria-pressed=true] { box-shadow: inset 0 0 0 2px var(--primary) }
