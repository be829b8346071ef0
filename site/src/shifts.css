.comparison { display: grid; grid-template-columns: repeat(2, minmax(0, 1fr)); align-content: start; align-items: end; gap: 1.25rem }
.comparison p { display: grid; margin: 0 0 .25rem; font-size: .875rem; line-height: 1.3 }
.comparison small { font-size: .75rem; color: var(--muted-foreground) }

/* A line breaks between shearers if it can, and never at an arrow. */
.shift { display: inline-block }
.from-to { white-space: nowrap }
