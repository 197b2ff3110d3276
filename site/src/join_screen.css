section { padding: 2rem; border-top: .4rem solid var(--primary) }
ul { display: grid; gap: .75rem; margin: .5rem 0; padding: 0; list-style: none }
li { display: flex; align-items: center; gap: .75rem }
li :global(svg) { flex: none; color: var(--primary-text) }
