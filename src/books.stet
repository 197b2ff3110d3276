// A book as a whole, and the manuscript of each of its drafts, for its authors.
import calls { Edit }
import server/backend { Tx, User }
import ../share/story { Stage, Story }
import ../share/words { Title }
import ./access
import ./authors
import ./drafts
import ./ids { new_reader_code }
import ./state { Book, Draft, State }

// All but its title and authors are those of its newest draft.
pub data WrittenBook {
  key id: Text,
  title: Text,
  authors: List<Text>,
  draft_number: Int,
  stage: Stage,
  reader_count: Int,
}

export query written(user: User, db: State) -> List<WrittenBook> {
  access.books_written(db, user).map(author => WrittenBook {
    id: author.draft_id,
    title: author.book.title,
    authors: authors.names(db, author.book),
    draft_number: author.draft.number(),
    stage: author.draft.stage,
    reader_count: access.readers(db, author).count(((_, reader)) => not reader.is_removed),
  })
}

// Returns the id of its first draft.
export mutation start(edit db: State, edit tx: Tx, title: Title) -> Text {
  access.check_room_for_book(db, tx.user_id)
  id = tx.new_id()
  reader_code = new_reader_code(edit tx)
  db.drafts.insert(id, Draft { place: :first(Book { title, founder_id: tx.user_id }), reader_code })
  id
}

// `draft_ids` has all of the book's drafts, in order. The first `chapters_read` chapters have
// reports, and so can't be moved or removed.
pub data Manuscript {
  title: Title,
  draft_number: Int,
  draft_ids: List<Text>,
  story: Story,
  stage: Stage,
  chapters_read: Int,
  may_delete: Bool,
  may_discard: Bool,
}

export query manuscript(user: User, db: State, id: Text) -> Manuscript {
  author = access.author(db, user.id, id)
  Draft { story: outline, stage, .. } = author.draft
  Manuscript {
    title: author.book.title,
    draft_number: author.draft.number(),
    draft_ids: db.draft_ids(author.first_id()),
    story: outline,
    stage,
    chapters_read: access.chapters_read(db, author),
    may_delete: access.may_delete(author, user.id),
    may_discard: drafts.why_kept(db, author) is none,
  }
}

export mutation rename(edit db: State, edit tx: Tx, id: Text, title: Edit<Title>) -> Title {
  author = access.author(db, tx.user_id, id)
  book = Book { ..author.book, title: title.over(author.book.title) }
  db.save_book(author.first_id(), book)
  book.title
}

export mutation delete(edit db: State, edit tx: Tx, id: Text) {
  author = access.author(db, tx.user_id, id)
  if not access.may_delete(author, tx.user_id) {
    fail calls.forbidden("Only the author who started this book can delete it.")
  }

  db.erase_drafts(db.draft_ids(author.first_id()))
}
