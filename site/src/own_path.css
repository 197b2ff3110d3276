.summary { display: flex; flex-wrap: wrap; justify-content: space-between; gap: .25rem 1.25rem; overflow-wrap: anywhere }
.summary span { color: var(--muted-foreground) }

/* Each empty place has an outline, so that they can be counted. */
section.own-path :global(.path .step.unread) { align-self: end; width: 90%; height: 25%; border: 1px dotted var(--input); border-radius: 2px }
