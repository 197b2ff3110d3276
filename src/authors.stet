// How a book gets its second author. An invitation goes to an address and not to whoever holds a
// link, since a link that reached a test reader by mistake would show them the solution.
import calls
import server/backend { Tx, User }
import ./access { Author }
import ./spelling { address_key }
import ./state { Book, State }

// `invited` is the address of someone who hasn't answered yet.
pub data Authors { names: List<Text>, invited: Text? }

// An invitation is to the whole book, so its `book_id` is draft 1's. `accept` and `decline` take
// that id, and refuse a later draft's.
pub data Invitation { key book_id: Text, title: Text, sender: Text }

pub fn names(db: State, book: Book) -> List<Text> {
  founder = access.name_of(db, book.founder_id)
  if book.coauthor is :joined(id) { [founder, access.name_of(db, id)] } else { [founder] }
}

export query list(user: User, db: State, book_id: Text) -> Authors {
  book = access.author(db, user.id, book_id).book
  Authors { names: names(db, book), invited: if book.coauthor is :invited(to) { to } else { none } }
}

// This doesn't tell whether the address has an account. The invitation waits until it does.
export mutation invite(edit db: State, edit tx: Tx, book_id: Text, address: Text) {
  author = sole_author(db, tx.user_id, book_id)
  invited = address_key(address.trim())
    else fail calls.invalid("Enter an email address, such as ann@example.com.", field: "address")
  if access.is_own_address(db, tx.user_id, invited) {
    fail calls.invalid("That's your own address.", field: "address")
  }

  db.save_book(author.first_id(), Book { ..author.book, coauthor: :invited(invited) })
}

export mutation withdraw(edit db: State, edit tx: Tx, book_id: Text) {
  author = sole_author(db, tx.user_id, book_id)
  db.save_book(author.first_id(), Book { ..author.book, coauthor: :nobody })
}

fn sole_author(db: State, user_id: Str, draft_id: Str) -> Author {
  author = access.author(db, user_id, draft_id)
  if author.book.coauthor is :joined(id) {
    fail calls.invalid("{access.name_of(db, id)} has already joined as the second author.")
  }

  author
}

export query invitations(user: User, db: State) -> List<Invitation> {
  // This is the only list on someone's shelf that strangers can add to.
  claim if succeeds { result.size <= 200 }

  access.books_invited_to(db, user).map(first_id => {
    book = access.book_invited_to(db, user.id, first_id)
    Invitation { book_id: first_id, title: book.title, sender: access.name_of(db, book.founder_id) }
  })
}

// Returns the id of the book's newest draft.
export mutation accept(edit db: State, edit tx: Tx, book_id: Text) -> Text {
  var book = access.book_invited_to(db, tx.user_id, book_id)
  if access.has_joined_any_draft(db, tx.user_id, book_id) {
    fail calls.forbidden("You're one of this book's test readers, so you can't see its solution.")
  }

  access.check_room_for_book(db, tx.user_id)
  book.coauthor = :joined(tx.user_id)
  db.save_book(book_id, book)
  db.newest_draft_id(book_id)
}

export mutation decline(edit db: State, edit tx: Tx, book_id: Text) {
  var book = access.book_invited_to(db, tx.user_id, book_id)
  book.coauthor = :nobody
  db.save_book(book_id, book)
}
