.chapter-detail { display: grid; gap: .75rem; padding-top: 1.25rem; border-top: 1px solid var(--border) }
.camps { display: grid; gap: 1rem }
.camp h4 { display: flex; gap: .75rem; margin: 0; padding-bottom: .3rem; border-bottom: 2px solid var(--tone); font-size: 1rem }
.camp ul { display: grid; grid-template-columns: repeat(auto-fill, minmax(min(17rem, 100%), 1fr)); gap: 0 2.5rem; margin: 0; padding: 0; list-style: none }
.camp li { margin: 0; padding-block: .5rem }
.camp p { display: flex; justify-content: space-between; gap: .5rem; margin: 0 }
.camp strong { font-weight: 500; overflow-wrap: anywhere }
.camp small { color: var(--muted-foreground) }
.title-row { display: flex; align-items: center; gap: .25rem }
.title-row h3 { flex: 1; margin: 0; overflow-wrap: anywhere }
