.marks { display: block; width: 100%; height: auto; overflow: visible }

/* A mark's fill is its fleece, and its color is its face and legs. */
.counted { fill: var(--fleece); color: var(--face) }
.disputed { fill: var(--raddle); color: var(--raddle) }
.sought { fill: var(--background); color: var(--raddle); stroke: var(--raddle); stroke-width: .7; stroke-linejoin: round }
.pace { fill: var(--pace) }
.leader { fill: none; stroke: var(--raddle); stroke-width: 1; vector-effect: non-scaling-stroke }

.flourish { max-width: 22rem }

.legend { display: flex; flex-wrap: wrap; gap: .25rem 1.25rem; margin: 0; padding: 0; list-style: none }
.legend li { display: flex; align-items: center; gap: .375rem; margin: 0; font-size: .8125rem; color: var(--muted-foreground) }
.swatch { width: 1.25rem; height: .8rem; background: var(--pace); print-color-adjust: exact }
