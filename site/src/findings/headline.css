.headline { display: flex; flex-wrap: wrap; align-items: center; justify-content: space-between; gap: 1.25rem 3rem; padding: 1.5rem }
.headline hgroup { flex: 1 1 20rem; margin: 0; overflow-wrap: anywhere }
.headline h2 { font-size: 2rem; line-height: 1.15 }
.leaks h2 { color: var(--primary-text) }
.headline .caveat { margin-top: .5rem; color: var(--foreground) }
dl { display: flex; margin: 0 }
dl > div { display: flex; flex: 1; flex-direction: column-reverse; justify-content: start; padding-inline: 1.1rem; border-left: 1px solid var(--border); text-align: center }
dt { max-width: 4.4rem; margin-inline: auto; color: var(--muted-foreground); font-size: .85rem; font-weight: 400; line-height: 1.2 }
dd { margin: 0; font: 600 2rem var(--font-heading) }

@media (width < 36rem) {
  .headline h2 { font-size: 1.6rem }
  dl { flex: 1 }
  dl > div { padding-inline: .4rem }
  dl > div:first-child { border: 0 }
}
