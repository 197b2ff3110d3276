.path { display: grid; grid-auto-columns: minmax(0, 1fr); grid-auto-flow: column; width: 100%; min-width: 11rem; height: 1.9rem }
.wraps { grid: auto-flow 2.4rem / repeat(auto-fit, minmax(.8rem, 1fr)); row-gap: .4rem; height: auto }
.step { display: flex; align-items: end; padding-bottom: 4px }
.step i { width: 90%; border-radius: 2px; background: var(--tone); forced-color-adjust: none }

/* The other steps have no border at all, since a contrast theme paints even a transparent one. */
.step.settled { padding-bottom: 2px; border-bottom: 2px solid var(--foreground) }
.step.unread { margin-bottom: 4px; border-bottom: 1px dotted var(--input) }
