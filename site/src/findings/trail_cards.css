.false-trails { margin-top: 2.25rem }
.trail-cards { display: grid; grid-template-columns: repeat(auto-fill, minmax(min(19rem, 100%), 1fr)); gap: 1rem }
.trail { display: flex; flex-direction: column; gap: .5rem; overflow-wrap: anywhere }
.trail :is(h3, p, ul, .row) { margin: 0 }
.trail .badge { flex: none; max-width: 55%; white-space: normal }
.trail > .row { flex-wrap: nowrap; align-items: baseline }
.score { font: 1.2rem var(--font-heading) }
.score strong { font-size: 2rem }
.trail ul { padding: .25rem 0 0; color: var(--muted-foreground); font-size: .9rem; list-style: none }
.trail li { margin: 0 }

.pips { display: flex; flex-wrap: wrap; gap: 4px }
.pips i { width: 1.35rem; height: 1.35rem; border: 2px solid var(--tone-of-pip, var(--tone)); border-radius: 50%; forced-color-adjust: none }
.pips .won { background: var(--tone) }
.pips .unmoved { --tone-of-pip: var(--border); background: var(--border) }
.pips .partway { --tone-of-pip: var(--input); border-style: dotted }
