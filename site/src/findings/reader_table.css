.verdict { color: var(--muted-foreground) }

/* On a phone each row is a card, in which the path gets a line to itself. */
section :global(.path-cell) { grid-column: 1 / -1 }
