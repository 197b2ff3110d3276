// Starting a book, and finding one's own.
import server/backend { Tx, User }
import ../share/words { Title }
import ./access
import ./state { Book, State }

pub data WrittenBook { key id: Text, title: Text }

export query written(user: User, db: State) -> List<WrittenBook> {
  access.books_written(db, user).map(((id, book)) => WrittenBook { id, title: book.title })
}

export mutation start(edit db: State, edit tx: Tx, title: Title) -> Text {
  id = tx.new_id()
  db.books.insert(id, Book { title, founder_id: tx.user_id })
  id
}
