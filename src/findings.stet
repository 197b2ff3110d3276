// The reports that authors see. The page works out the findings from them.
import server/backend { User }
import ../share/casefile { Casefile, Reading }
import ./access
import ./state { State }

// This leaves out readers who were removed, and those who haven't begun.
export query casefile(user: User, db: State, book_id: Text) -> Casefile {
  // Whatever stage the book is at, a removed reader counts in no finding.
  claim if succeeds {
    every reading in result.readings {
      db.readers.row((book_id, reading.reader_id))?.is_removed == false
    }
  }

  // Every other reader who has reported does count.
  claim if succeeds {
    every id: Text {
      if db.readers.row((book_id, id))?.is_removed == false
          and db.reports.row((book_id, id, 1)) is not none {
        any reading in result.readings { reading.reader_id == id }
      }
    }
  }

  author = access.author(db, user.id, book_id)
  var readings = List<Reading>()
  for (reader_id, reader) in access.readers(db, author) {
    guesses = access.reports_of(db, author, reader_id).map(report => report.guess)
    if reader.is_removed or guesses.is_empty() { continue }
    readings.push(Reading { reader_id, name: access.name_of(db, reader_id), guesses })
  }

  Casefile { story: author.draft.story, solution: access.solution(db, author), readings }
}
