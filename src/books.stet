// A book as a whole, for its authors.
import calls { Edit }
import server/backend { Tx, User }
import ../share/story { Story }
import ../share/words { Title }
import ./access
import ./state { Book, State }

pub data WrittenBook { key id: Text, title: Text }

export query written(user: User, db: State) -> List<WrittenBook> {
  access.books_written(db, user).map(((id, book)) => WrittenBook { id, title: book.title })
}

export mutation start(edit db: State, edit tx: Tx, title: Title) -> Text {
  id = tx.new_id()
  db.books.insert(id, Book { title, founder_id: tx.user_id })
  id
}

pub data Manuscript { title: Title, story: Story }

export query manuscript(user: User, db: State, id: Text) -> Manuscript {
  book = access.author(db, user.id, id).book
  Manuscript { title: book.title, story: book.story }
}

export mutation rename(edit db: State, edit tx: Tx, id: Text, title: Edit<Title>) -> Title {
  var book = access.author(db, tx.user_id, id).book
  book.title = title.over(book.title)
  db.books.put(id, book)
  book.title
}
