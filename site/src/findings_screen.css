.checklist { max-width: 40rem }
.checklist li > :global(svg) { color: var(--muted-foreground) }
.checklist .done > :global(svg) { color: light-dark(#2f7d4f, #6fcf97) }
