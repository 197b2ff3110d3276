.shelf { display: grid; gap: 1rem; margin: 0; padding: 0; list-style: none }
.shelf:empty { display: none }

/* The thick edge is the book's spine. */
.shelf a {
  display: grid;
  gap: .15rem;
  padding: 1.1rem 1.25rem;
  border: 1px solid var(--border);
  border-left: .7rem solid var(--primary);
  border-radius: 3px var(--radius) var(--radius) 3px;
  background: var(--card);
  color: inherit;
  text-decoration: none;
  overflow-wrap: anywhere;
}

.reading a { border-left-color: #33556e }
.shelf a:hover { box-shadow: 0 2px 10px #0002 }
.shelf h3 { margin: 0; font-size: 1.4rem }
.shelf p, .add-book p { margin: 0; color: var(--muted-foreground) }
.shelf footer { display: flex; justify-content: space-between; gap: 1rem; margin-top: .9rem }
.reading footer > :first-child { flex: none }
.reading .status { white-space: normal }

.add-book { display: grid; gap: .75rem; padding: 1.25rem; border: 1px dashed var(--input); border-radius: var(--radius) }
.add-book form { max-width: none }
.add-book a { white-space: nowrap }
.invitation p { margin: 0 }
