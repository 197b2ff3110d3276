.trail { gap: .5rem }
.trail .badge { flex: none; max-width: 55%; white-space: normal }
.trail > .row { margin: 0; flex-wrap: nowrap; align-items: baseline }
.trail ul { margin: 0; padding: .25rem 0 0; color: var(--muted-foreground); font-size: .9rem; list-style: none }
.trail li { margin: 0 }

.pips { display: flex; flex-wrap: wrap; gap: 4px }
.pips i { width: 1.35rem; height: 1.35rem; border: 2px solid var(--tone-of-pip, var(--tone)); border-radius: 50%; forced-color-adjust: none }
.pips .won { background: var(--tone) }
.pips .unmoved { --tone-of-pip: var(--border); background: var(--border) }
.pips .partway { --tone-of-pip: var(--input); border-style: dotted }
