// How someone with a draft's code becomes one of its test readers.
import server/backend { Tx, User }
import ../share/story { draft_title }
import ./access
import ./authors
import ./state { Reader, State }

pub data Offer { book_id: Text, title: Text, authors: List<Text>, is_reader: Bool }

// What a code is for, so that its holder can see what they'd be joining.
export query offer(user: User, db: State, code: Text) -> Offer {
  (draft_id, draft, book) = access.draft_to_join(db, user.id, code)
  is_reader = access.has_joined_as_reader(db, user.id, draft_id)
  title = draft_title(book.title, draft.number())
  Offer { book_id: draft_id, title, authors: authors.names(db, book), is_reader }
}

// Returns the draft's id. Joining again changes nothing.
export mutation join(edit db: State, edit tx: Tx, code: Text) -> Text {
  (draft_id, _, _) = access.draft_to_join(db, tx.user_id, code)
  if not access.has_joined_as_reader(db, tx.user_id, draft_id) {
    db.readers.put((draft_id, tx.user_id), Reader { is_removed: false })
  }

  draft_id
}
