// The rules about saved data, with a file in rules/ for each subject. A file begins with a `guard_`
// function that names its rules, and then defines them in that order. state.stet calls those after
// every change. A rule compares the State before the change with the State after it, and `user_id`
// is whoever is making it. This file has the helpers that several subjects share.
import server/private_rows { Private }
import server/saved_state { Tx }
import ../share/solution { Solution }
import ../share/story { Chapter, Character, CharacterId }
import ./invariants
import ./spelling { name_key }
import ./state { Book, Draft, max_books_per_author, Report, ReportKey, State }

part rules/people
part rules/authors
part rules/drafts
part rules/readers
part rules/reports
part rules/secrets
part rules/stories

fn is_author(db: State, draft_id: Str, person_id: Str) -> Bool {
  db.drafts.get(draft_id) is some(draft) and is_author_of(db, draft, person_id)
}

fn is_author_of(db: State, draft: Draft, person_id: Str) -> Bool {
  db.book_of(draft) is some(book) and book.has_author(person_id)
}

// Whether this change starts a later draft, which `drafts_begin_as_copies` makes an exact copy.
fn is_new_copy(old_draft: Draft?, new_draft: Draft?) -> Bool {
  old_draft is none and new_draft?.place is some(:later(_, _))
}

fn suspect_in(report: Private<Report>) -> CharacterId? {
  report.read(private_rows.read_as(report.owner))?.guess.suspect()
}
