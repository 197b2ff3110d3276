.reading { max-width: 48rem }
.progress { max-width: none; color: var(--muted-foreground); font-weight: 400 }
.progress progress { width: 100%; forced-color-adjust: none }
#next-step { outline: none; scroll-margin-top: 1rem }
.rest { display: grid; justify-items: center; gap: .5rem; padding-block: 2.5rem; overflow-wrap: anywhere; text-align: center }
.rest > * { margin: 0 }
.rest > :global(svg) { width: 2rem; height: 2rem; color: var(--primary-text) }
.rest p { color: var(--muted-foreground) }
.rest button { height: auto; margin-top: .75rem; padding-block: .5rem; white-space: normal }
.notebook { overflow-wrap: anywhere }
.notebook strong { display: block }
