.chapter { display: flex; flex: 1; align-items: center; gap: .25rem; min-width: 0 }
.chapter > p, .chapter > form { flex: 1; min-width: 0; margin: 0; overflow-wrap: anywhere }
.numeral { min-width: 1.75rem; color: var(--muted-foreground); font: 600 1.05rem var(--font-heading) }

.read-chapters { display: grid; margin: 0; padding: 0; list-style: none }
.read-chapters li { display: flex; align-items: center; gap: .7rem; padding: .3rem .75rem; border-top: 1px solid var(--border) }
.read-chapters li > span { display: flex; color: var(--muted-foreground); font-size: .85rem }
