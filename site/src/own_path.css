.summary { display: flex; flex-wrap: wrap; justify-content: space-between; gap: .25rem 1.25rem; overflow-wrap: anywhere }
.summary span { color: var(--muted-foreground) }
