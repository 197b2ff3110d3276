.trail-pairs { margin-top: 2.25rem }
.pair-cards { display: grid; grid-template-columns: repeat(auto-fill, minmax(min(19rem, 100%), 1fr)); gap: 1rem }
.pair { display: flex; flex-direction: column; gap: .75rem; overflow-wrap: anywhere }
.pair > .badge { align-self: start }
.pair > div + div { padding-top: .75rem; border-top: 1px solid var(--border) }
.pair :is(h3, p) { margin: 0 }
.pair small { color: var(--muted-foreground) }
.score { font: 1.2rem var(--font-heading) }
.score strong { font-size: 2rem }
