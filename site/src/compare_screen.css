.outcome h2 { font-size: 2rem; line-height: 1.15 }
.sides { align-items: stretch }
.side { display: flex; flex-direction: column; gap: .75rem; min-width: 0 }
.side > :global(*) { margin: 0 }
.side > :global(:last-child) { flex: 1; align-content: start }
.side :global(.headline h2) { font-size: 1.45rem }
.side :global(.headline dl) { flex: 1 1 100% }
.side :global(.headline dl > div) { padding-inline: .4rem }
.side :global(.headline dl > div:first-child) { border: 0 }
