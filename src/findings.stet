// The reports that authors see. The page works out the findings from them.
import calls
import server/backend { User }
import ../share/casefile { Casefile, Reading }
import ./access
import ./state { State }

spec fn knows_earlier_draft(db: State, draft_id: Text, person_id: Text) -> Bool {
  draft = db.drafts.row(draft_id) else return false
  any id: Text {
    db.drafts.row(id) is some(other)
      and other.first_id(id) == draft.first_id(draft_id)
      and other.number() < draft.number()
      and db.reports.row((id, person_id, 1)) is not none
  }
}

// Its readings leave out readers who were removed, are returning, or haven't begun.
export query casefile(user: User, db: State, book_id: Text) -> Casefile {
  // Whatever stage the book is at, a removed reader counts in no finding.
  claim if succeeds {
    every reading in result.readings {
      db.readers.row((book_id, reading.reader_id))?.is_removed == false
    }
  }

  // Nor does anyone who has reported on an earlier draft.
  claim if succeeds {
    every reading in result.readings { not knows_earlier_draft(db, book_id, reading.reader_id) }
  }

  // Every other reader who has reported does count.
  claim if succeeds {
    every id: Text {
      if db.readers.row((book_id, id))?.is_removed == false
          and db.reports.row((book_id, id, 1)) is not none
          and not knows_earlier_draft(db, book_id, id) {
        any reading in result.readings { reading.reader_id == id }
      }
    }
  }

  author = access.author(db, user.id, book_id)
  var readings = List<Reading>(), returning = List<Reading>()
  for (reader_id, reader) in access.readers(db, author) {
    if reader.is_removed { continue }
    guesses = access.reports_of(db, author, reader_id).map(report => report.guess)
    reading = Reading { reader_id, name: access.name_of(db, reader_id), guesses }
    if access.is_returning(db, author, reader_id) {
      returning.push(reading)
    } else if not reading.guesses.is_empty() {
      readings.push(reading)
    }
  }

  Casefile { story: author.draft.story, solution: access.solution(db, author), readings, returning }
}

pub data Comparison { earlier: Casefile, later: Casefile, later_number: Int }

// A draft and the one before it.
export query comparison(user: User, db: State, book_id: Text) -> Comparison {
  draft = access.author(db, user.id, book_id).draft
  earlier_id = db.drafts_before(book_id, draft).last()
    else fail calls.not_found("Draft 1 has no earlier draft to be compared with.")
  Comparison {
    earlier: casefile(user, db, earlier_id),
    later: casefile(user, db, book_id),
    later_number: draft.number(),
  }
}
