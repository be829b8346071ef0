.story { display: flex; flex-wrap: wrap; align-items: end; justify-content: space-between; gap: 1rem }
.story h1 { margin: .25rem 0; font-size: clamp(1.75rem, 4vw, 2.5rem); line-height: 1.1; overflow-wrap: anywhere }
.summary, .earned { margin: 0; font: 1.125rem/1.35 var(--font-heading); color: var(--muted-foreground) }
.your-turn { margin: .375rem 0 0; font: italic 700 1.125rem/1.35 var(--font-heading) }
.your-turn a { color: var(--raddle) }

.dateline { display: flex; flex-wrap: wrap; align-items: center; gap: .25rem 1rem; font-size: .8125rem }
.dateline > span:first-child { font-weight: 700; letter-spacing: .06em; text-transform: uppercase }
.dateline a { display: inline-flex; align-items: center; color: var(--muted-foreground); text-decoration: none }
.dateline a:hover { color: var(--foreground) }

@media print { .dateline a, .your-turn { display: none } }
