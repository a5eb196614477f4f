.map {
  --sea: light-dark(#dceaf2, #0e1a24);
  --land: light-dark(#f3f1e9, #222a2e);
  --signal: light-dark(#1d6a96, #6db9e6);
  --rock: light-dark(#7a5a44, #cfa888);
  margin: 0;
}

.drawing { display: block; width: 100%; background: var(--sea) }
.land { fill: var(--land); stroke: light-dark(#a9bcc7, #3d505c); stroke-linejoin: round }
.ice { fill: light-dark(#fff, #323e46); stroke: light-dark(#fff, #323e46); stroke-width: 8; stroke-linejoin: round }

.radio { color: var(--signal); opacity: .55 }
.radio line { stroke: currentColor }
.radio path { fill: currentColor }
.radio.traced { opacity: 1 }
.radio.dead { color: var(--short); stroke-dasharray: 3 4 }

.place[role=button] { cursor: pointer }
.halo { fill: var(--signal); fill-opacity: .2; stroke: var(--signal) }
.allowance { fill: none; stroke: var(--foreground); stroke-width: 1.5; stroke-dasharray: 4 3 }
.shape { fill: var(--signal); stroke: var(--land); stroke-width: 1.5; stroke-linejoin: round }
.cross { stroke: var(--land); stroke-width: 2.2; stroke-linecap: round }
.observatory .shape { fill: var(--foreground) }
.volcano :is(.shape, .name) { fill: var(--rock) }
:is(.off, .short_volcano) .shape { fill: var(--short) }
.failed .shape, .failed-sensor { fill: var(--failed) }
.failed-sensor { stroke: var(--land); stroke-width: 1.5 }
.cut_off .shape { fill: var(--land); stroke: var(--short); stroke-width: 2.2 }

text { text-anchor: middle; dominant-baseline: central; user-select: none }
.sensors { pointer-events: none; font-size: 11px; font-weight: 700; fill: var(--land) }
.name { font-size: 12px; fill: var(--foreground); stroke: var(--land); stroke-width: 3; stroke-linejoin: round; paint-order: stroke }
:is(.volcano, .short_volcano, .observatory, .off, .failed) .name { font-weight: 700 }
:is(.off, .cut_off, .short_volcano) text { fill: var(--short) }
.failed text { fill: var(--failed) }

figcaption { display: flex; flex-wrap: wrap; gap: .25rem 1rem; margin-top: .5rem; font-size: .8rem; color: var(--muted-foreground) }
figcaption span { display: flex; align-items: center; gap: .25rem }
figcaption svg { width: 1.1rem }
