// The reports that authors see. The page works out the findings from them.
import server/backend { User }
import ../share/casefile { Casefile, Reading }
import ./access
import ./state { State }

// This leaves out readers who were removed, and those who haven't begun.
export query casefile(user: User, db: State, book_id: Text) -> Casefile {
  author = access.author(db, user.id, book_id)
  var readings = List<Reading>()
  for (reader_id, reader) in access.readers(db, author) {
    guesses = access.reports_of(db, author, reader_id).map(report => report.guess)
    if reader.is_removed or guesses.is_empty() { continue }
    readings.push(Reading { reader_id, name: access.name_of(db, reader_id), guesses })
  }

  Casefile { story: author.book.story, solution: access.solution(db, author), readings }
}
