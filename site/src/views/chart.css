svg { display: block; overflow: visible }

.plot { padding: 2.1rem 0.5rem 1.9rem 2.5rem }
.plot > svg { width: 100%; height: clamp(14rem, 39vh, 24rem) }

text { fill: var(--muted-foreground); font-size: 0.75rem; font-variant-numeric: tabular-nums }

.grid { stroke: var(--rule) }
.zone { fill: var(--shade) }
.shading { fill: var(--closed); shape-rendering: crispEdges }
.zone-label { fill: var(--foreground); font-weight: 600 }
.divider { stroke: var(--muted-foreground) }
.level { stroke: var(--foreground); stroke-width: 1.5; pointer-events: none }

/* An ink's own colors are for white paper. These follow dark mode too. */
.ink-firm { fill: var(--firm) }
.ink-incomplete { fill: var(--incomplete) }
.ink-range { stroke: var(--estimate) }

.backdrop { fill: var(--foreground); fill-opacity: 0 }
.day:hover .backdrop, .followed .backdrop { fill-opacity: 0.08 }

.legend {
  display: flex;
  flex-wrap: wrap;
  gap: 0.25rem 1.1rem;
  margin: 0;
  padding: 0;
  font-size: 0.8rem;
  list-style: none;
}
.legend li { display: flex; align-items: center; gap: 0.4rem; margin: 0 }
.legend svg { width: 0.85rem; height: 0.85rem }
