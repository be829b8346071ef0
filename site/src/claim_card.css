article { display: flex; flex-direction: column; gap: .75rem; padding-top: .625rem; border-top: 1px solid var(--foreground); break-inside: avoid; scroll-margin-top: 5rem }
article.open { border-top: 2px solid var(--raddle) }
article:target h3 { color: var(--raddle) }
h3 { margin: 0; font: 700 1.25rem/1.2 var(--font-heading) }
hgroup p { font-size: .8125rem }

.comparison { display: grid; grid-template-columns: repeat(2, minmax(0, 15rem)); gap: 1.25rem; align-items: end }
.comparison p { margin: 0 0 .25rem; font-size: .8125rem }
.comparison small { font-size: .75rem; color: var(--muted-foreground); white-space: nowrap }

.trail { display: grid; gap: .375rem; margin: 0; padding: 0; list-style: none; font-size: .8125rem }
.trail li { margin: 0 }
q { display: block; font: italic 1rem/1.35 var(--font-heading); overflow-wrap: anywhere }

footer { display: flex; flex-wrap: wrap; align-items: center; gap: .5rem }
footer p { margin: 0 auto 0 0; font: italic 700 1rem var(--font-heading) }
.next { color: var(--raddle) }
