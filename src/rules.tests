// These tests break each rule on purpose. The mutations never do, so nothing else would notice if a
// rule were weakened or removed.
import server/private_rows { Private }
import server/saved_state
import ../share/solution { Solution }
import ./state { Book, Person }

// Ann has started a book, and has invited Cy to write it with her. She and Di are writing another.
fn sample_state() -> State {
  var sample = State {}
  sample.people.put("cy", Person { name: "Cy", email: "cy@example.com" })
  sample.books.put("book", Book { ..anns_book, coauthor: :invited("cy@example.com") })
  sample.books.put("shared", Book { ..anns_book, coauthor: :joined("di") })
  sample
}

const anns_book = Book { title: "The Ninth Guest", founder_id: "ann" }

fn edit_book(edit db: State, id: Str = "book", change: fn(edit Book)) {
  _ = db.books.update(id, change)
}

// Returns the name of the rule that stops `user_id` from making this edit, or "" if none does.
fn broken_by(user_id: Str, make_edit: fn(edit State)) -> Text {
  before = sample_state()
  var after = copy before, tx = saved_state.fake_tx(user_id, Moment.epoch())
  make_edit(edit after)
  saved_state.run_rules(before, after, edit tx)
  if tx.broken_rule is some(rule) { "{rule.text()}" } else { "" }
}

test "nobody sets another person's name or address" {
  ann = Person { name: "Ann", email: "ann@example.com" }
  expect broken_by("ann", db => db.people.put("ann", ann)) == ""
  expect broken_by("bo", db => db.people.put("ann", ann)).contains("another person's name")
}

test "only its authors change a book" {
  rule = "only its authors change a book"
  expect broken_by("ann", db => edit_book(edit db, book => { book.title = "New" })) == ""
  expect broken_by("di", db => edit_book(edit db, id: "shared", book => { book.title = "New" }))
    == ""
  expect broken_by(each("bo", "cy"), db => edit_book(edit db, book => { book.title = "New" }))
    == rule
  expect broken_by("cy", db => edit_book(edit db, book => { book.coauthor = :invited("x") }))
    == rule
  expect broken_by("bo", db => db.books.put("new", anns_book)) == rule
}

test "a second author joins only by accepting an invitation, and neither is ever replaced" {
  expect broken_by("cy", db => edit_book(edit db, book => { book.coauthor = :joined("cy") })) == ""
  refusals = [
    broken_by("ann", db => edit_book(edit db, book => { book.coauthor = :joined("cy") })),
    broken_by("cy", db => edit_book(edit db, book => { book.coauthor = :joined("bo") })),
    broken_by("ann", db => db.books.put("new", Book { ..anns_book, coauthor: :joined("cy") })),
    broken_by("ann", db => edit_book(edit db, id: "shared", book => { book.coauthor = :nobody })),
    broken_by("di", db => edit_book(edit db, id: "shared", book => { book.founder_id = "di" })),
  ]

  expect refusals.all(rule => rule.starts_with("a second author"))
}

test "only its authors change a book's solution" {
  blank = Private("book", Solution {})
  expect broken_by("ann", db => db.solutions.put("book", blank)) == ""
  expect broken_by("bo", db => db.solutions.put("book", blank)).contains("solution")
}
