.returning { overflow-wrap: anywhere }
.reader { display: grid; gap: .4rem }
.reader small { color: var(--muted-foreground) }
