.pair { gap: .75rem }
.pair > .badge { align-self: start }
.pair > div + div { padding-top: .75rem; border-top: 1px solid var(--border) }
.pair small { color: var(--muted-foreground) }
