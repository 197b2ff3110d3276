// How authors start a book's next draft, and discard it.
import calls
import server/backend { Tx }
import server/private_rows { Private }
import ./access { Author }
import ./ids { new_reader_code }
import ./rules
import ./state { Draft, LaterNumber, max_drafts, State }

spec fn has_later_draft(db: State, draft_id: Text) -> Bool {
  draft = db.drafts.row(draft_id) else return false
  any id: Text {
    db.number_in(draft.first_id(draft_id), id) is some(n) and n > draft.number()
  }
}

fn later_drafts(db: State, author: Author) -> List<Text> {
  db.drafts_after(author.first_id(), author.draft.number())
}

// Returns the id of the book's newest draft. If that isn't the one that they asked from, someone
// has got there first, and nothing is started.
export mutation start_next(edit db: State, edit tx: Tx, book_id: Text) -> Text {
  // However often it's asked for from one draft, there's only ever one next draft.
  claim if has_later_draft(old db, book_id) { identical(db, old db) }

  author = access.author(db, tx.user_id, book_id)
  if later_drafts(db, author).last() is some(newest) { return newest }
  number = LaterNumber.of(author.draft.number() + 1)
    else fail calls.invalid("A book can have up to {max_drafts} drafts.")

  // The copies keep their ids, by which a comparison knows a character or a false trail again.
  id = tx.new_id()
  db.solutions.put(id, Private(id, access.solution(db, author)))
  db.drafts.insert(id, Draft {
    place: :later(author.first_id(), number),
    story: author.draft.story,
    reader_code: new_reader_code(edit tx),
  })

  prove rules.is_copy(old db, book_id, db, id)
  id
}

// Says why it has to stay, or none if it needn't. Someone who was removed has still joined it.
pub fn why_kept(db: State, author: Author) -> Text? {
  if author.draft.number() == 1 { return "Draft 1 can't be discarded." }
  if not later_drafts(db, author).is_empty() { return "Only the newest draft can be discarded." }

  if db.readers.count_under(author.draft_id) > 0 {
    return "Someone has joined this draft, so it can't be discarded."
  }

  none
}

// Returns the id of the draft that's now the newest.
export mutation discard(edit db: State, edit tx: Tx, book_id: Text) -> Text {
  author = access.author(db, tx.user_id, book_id)
  if why_kept(db, author) is some(reason) { fail calls.invalid(reason) }
  db.erase_drafts([book_id])
  db.newest_draft_id(author.first_id())
}
