// The reports that authors see. The page works out the findings from them.
import calls
import server/backend { User }
import ../share/casefile { Casefile, Reading }
import ./access
import ./state { State }

spec fn knows_earlier_draft(db: State, draft_id: Text, person_id: Text) -> Bool {
  draft = db.drafts.row(draft_id) else return false
  any id: Text {
    db.number_in(draft.first_id(draft_id), id) is some(number)
      and number < draft.number()
      and db.reports.row((id, person_id, 1)) is not none
  }
}

// Its readings leave out readers who were removed, are returning, or haven't begun.
export query casefile(user: User, db: State, book_id: Text) -> Casefile {
  // Whatever stage the draft is at, a removed reader counts in no finding.
  claim if succeeds {
    every reading in result.readings {
      db.readers.row((book_id, reading.reader_id))?.is_removed == false
    }
  }

  // Nor does anyone who has reported on an earlier draft.
  claim if succeeds {
    every reading in result.readings { not knows_earlier_draft(db, book_id, reading.reader_id) }
  }

  // Every other reader who has reported does count.
  claim if succeeds {
    every id: Text {
      if db.readers.row((book_id, id))?.is_removed == false
          and db.reports.row((book_id, id, 1)) is not none
          and not knows_earlier_draft(db, book_id, id) {
        any reading in result.readings { reading.reader_id == id }
      }
    }
  }

  author = access.author(db, user.id, book_id)
  var readings = List<Reading>(), returning = List<Reading>()
  for (reader_id, reader) in access.readers(db, author) {
    if reader.is_removed { continue }
    guesses = access.reports_of(db, author, reader_id).map(report => report.guess)
    reading = Reading { reader_id, name: access.name_of(db, reader_id), guesses }
    if access.is_returning(db, author, reader_id) {
      returning.push(reading)
    } else if not reading.guesses.is_empty() {
      readings.push(reading)
    }
  }

  Casefile { story: author.draft.story, solution: access.solution(db, author), readings, returning }
}

// It has that draft's chapters and characters, and counts no removed or returning reader.
spec fn counts_fairly(db: State, draft_id: Text, file: Casefile) -> Bool {
  db.drafts.row(draft_id)?.story == file.story and every reading in file.readings {
    db.readers.row((draft_id, reading.reader_id))?.is_removed == false
      and not knows_earlier_draft(db, draft_id, reading.reader_id)
  }
}

pub data Comparison { earlier: Casefile, later: Casefile, later_number: Int }

// A draft and the one before it.
export query comparison(user: User, db: State, book_id: Text) -> Comparison {
  claim if succeeds {
    db.drafts.row(book_id) is some(draft)
      and result.later_number == draft.number()
      and counts_fairly(db, book_id, result.later)
      and any id: Text {
        db.number_in(draft.first_id(book_id), id) == result.later_number - 1
          and counts_fairly(db, id, result.earlier)
      }
  }

  author = access.author(db, user.id, book_id)
  later_number = author.draft.number()
  (earlier_id, _) = db.drafts.find(it => it.place, (author.first_id(), later_number - 1))
    else fail calls.not_found("Draft 1 has no earlier draft to be compared with.")
  Comparison {
    earlier: casefile(user, db, earlier_id),
    later: casefile(user, db, book_id),
    later_number,
  }
}
