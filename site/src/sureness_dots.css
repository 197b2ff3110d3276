.sureness { display: inline-flex; align-items: center; gap: .5rem; color: var(--muted-foreground); font-size: .9rem; white-space: nowrap }
.dots { display: inline-flex; gap: 3px }
.dots i { width: 8px; height: 8px; border: 1px solid; border-radius: 50% }

/* Its border fills it, since a contrast theme takes backgrounds away. */
.dots .filled { border-width: 4px }
