.book-header { align-items: center; justify-content: space-between }

.book-header .row { gap: 1rem }
.book-header .drafts { gap: .25rem; margin-top: .6rem }
.book-nav + :global(*) { margin-top: 1.5rem }

.book-nav {
  display: flex;
  gap: 1.75rem;
  margin-top: -.75rem;
  border-bottom: 1px solid var(--border);
}

.book-nav a {
  display: flex;
  align-items: center;
  gap: .4rem;
  margin-bottom: -1px;
  padding-block: .6rem calc(.6rem + 2px);
  color: var(--muted-foreground);
  font-weight: 500;
  text-decoration: none;
}

.book-nav a:hover { color: var(--foreground) }

/* In a contrast theme, the look would put its own highlight behind this color. */
.book-nav a[aria-current] {
  padding-bottom: .6rem;
  border-bottom: 2px solid;
  background: none;
  color: var(--primary-text);
  forced-color-adjust: auto;
}

@media (width < 36rem) {
  .book-nav { flex-wrap: wrap; justify-content: space-between; gap: 0 .5rem }
  .book-nav :global(svg) { display: none }
}

@media (width < 24rem) { .book-nav { font-size: .85rem } }
@media print { .book-header { display: none } }
