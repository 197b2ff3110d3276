// How authors look after their test readers.
import calls
import server/backend { Tx, User }
import ../share/story { Stage }
import ./access
import ./ids { new_reader_code }
import ./state { Reader, State }

pub data ListedReader {
  key id: Text,
  name: Text,
  reported: Int,
  last_report: Moment?,
  is_removed: Bool,
  is_returning: Bool,
}

pub data Panel { code: Text, readers: List<ListedReader> }

export query panel(user: User, db: State, book_id: Text) -> Panel {
  author = access.author(db, user.id, book_id)
  readers = access.readers(db, author).map(((id, reader)) => {
    reports = access.reports_of(db, author, id)
    ListedReader {
      id,
      name: access.name_of(db, id),
      reported: reports.size,
      last_report: reports.last()?.at,
      is_removed: reader.is_removed,
      is_returning: access.is_returning(db, author, id),
    }
  })

  Panel { code: author.draft.reader_code, readers }
}

export mutation set_open(edit db: State, edit tx: Tx, book_id: Text, is_open: Bool) {
  var draft = access.author(db, tx.user_id, book_id).draft
  if is_open and (draft.story.chapters.is_empty() or draft.story.cast.size < 2) {
    fail calls.invalid("List at least one chapter and two characters first.")
  }

  draft.stage = if is_open { Stage.open } else { Stage.closed }
  db.drafts.put(book_id, draft)
}

// The old code stops working, and those who joined with it stay.
export mutation replace_code(edit db: State, edit tx: Tx, book_id: Text) {
  var draft = access.author(db, tx.user_id, book_id).draft
  draft.reader_code = new_reader_code(edit tx)
  db.drafts.put(book_id, draft)
}

// A removed reader's reports are kept, or they could join again and start over.
export mutation set_removed(
  edit db: State,
  edit tx: Tx,
  book_id: Text,
  reader_id: Text,
  is_removed: Bool,
) {
  access.check_has_reader(db, access.author(db, tx.user_id, book_id), reader_id)
  db.readers.put((book_id, reader_id), Reader { is_removed })
}
