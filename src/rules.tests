// These tests break each rule on purpose. The mutations never do, so nothing else would notice if a
// rule were weakened or removed.
import server/private_rows { Private }
import server/saved_state
import ../share/solution { Solution }
import ./state { Book, Person }

// Ann has started a book.
fn sample_state() -> State {
  var sample = State {}
  sample.books.put("book", Book { title: "The Ninth Guest", founder_id: "ann" })
  sample
}

// Returns the name of the rule that stops `user_id` from making this edit, or "" if none does.
fn broken_by(user_id: Str, make_edit: fn(edit State)) -> Text {
  before = sample_state()
  var after = copy before, tx = saved_state.fake_tx(user_id, Moment.epoch())
  make_edit(edit after)
  saved_state.run_rules(before, after, edit tx)
  if tx.broken_rule is some(rule) { "{rule.text()}" } else { "" }
}

test "nobody sets another person's name or address" {
  ann = Person { name: "Ann", email: "ann@example.com" }
  expect broken_by("ann", db => db.people.put("ann", ann)) == ""
  expect broken_by("bo", db => db.people.put("ann", ann)).contains("another person's name")
}

test "only its authors change a book" {
  rule = "only its authors change a book"
  expect broken_by("ann", db => _ = db.books.update("book", book => { book.title = "New" })) == ""
  expect broken_by("bo", db => _ = db.books.update("book", book => { book.title = "New" })) == rule
  expect broken_by("bo", db => db.books.put("new", Book { title: "New", founder_id: "ann" }))
    == rule
}

test "only its authors change a book's solution" {
  blank = Private("book", Solution {})
  expect broken_by("ann", db => db.solutions.put("book", blank)) == ""
  expect broken_by("bo", db => db.solutions.put("book", blank)).contains("solution")
}
