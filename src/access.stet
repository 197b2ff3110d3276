// Who may see and do what. Queries and mutations get their rows from these functions, and don't
// test the user themselves.
import calls
import server/backend { User }
import server/private_rows { Private }
import ../share/reader_code
import ../share/solution { Solution }
import ./state { Book, Draft, max_books_per_author, Person, Reader, Report, State }

fn person(db: State, id: Str) -> Person { db.people.get(id) else panic("joining saves a person") }

pub fn name_of(db: State, person_id: Str) -> Text { person(db, person_id).name }

pub fn is_own_address(db: State, user_id: Str, email: Str) -> Bool {
  person(db, user_id).email == email
}

const no_such_book = "That book isn't on your shelf."
const was_removed = "The authors have taken you off this book."
const drafts_have_books = "a book's drafts go when it does"
const reader_owns_reports = "a report's owner is the reader in its key"

// ## Authors

// One of a book's authors, that book, and one of its drafts. Only `author` makes one, so a function
// that takes one can't be reached without its test.
pub check Author { pub readonly draft_id: Text, pub readonly draft: Draft, pub readonly book: Book }

pub fn author(db: State, user_id: Str, draft_id: Str) -> Author {
  claim succeeds
    == (db.drafts.row(draft_id) is some(saved)
      and db.book_of(saved) is some(written)
      and written.has_author(user_id))
  claim if succeeds {
    result.draft_id == draft_id
      and db.drafts.row(draft_id) == result.draft
      and db.book_of(result.draft) == result.book
  }

  draft = db.drafts.get(draft_id) else fail calls.not_found(no_such_book)
  book = db.book_of(draft) else fail calls.not_found(no_such_book)
  if not book.has_author(user_id) { fail calls.not_found(no_such_book) }
  Author { draft_id, draft, book }
}

pub fn Author.first_id(self) -> Text { @draft.first_id(@draft_id) }

pub fn may_delete(author: Author, user_id: Str) -> Bool { author.book.founder_id == user_id }

pub fn solution(db: State, author: Author) -> Solution {
  stored = db.solutions.get(author.draft_id) else return Solution {}
  stored.read(private_rows.read_as(author.draft_id)) else panic("a draft owns its solution")
}

// Everyone who has joined, by account id, including those who were removed.
pub fn readers(db: State, author: Author) -> List<(Text, Reader)> {
  claim every id: Text {
    if db.readers.row((author.draft_id, id)) is some(joined) { result.has((id, joined)) }
  }

  claim every entry in result { db.readers.row((author.draft_id, entry.0)) == entry.1 }

  db.readers.all().under(author.draft_id).map(row => (row.key().1, row.value()))
}

// One reader's reports, in the order of their chapters.
pub fn reports_of(db: State, author: Author, reader_id: Str) -> List<Report> {
  claim every number: Int {
    if db.reports.row((author.draft_id, reader_id, number)) is some(stored) {
      stored.read(private_rows.read_as(reader_id)) is some(report) and result.has(report)
    }
  }

  rows = db.reports.all().under((author.draft_id, reader_id)).values()
  rows.map(row => row.read(private_rows.read_as(reader_id)) else panic(reader_owns_reports))
}

// Whether they've reported on an earlier draft, which they may do after joining this one.
pub fn is_returning(db: State, author: Author, reader_id: Str) -> Bool {
  claim result == any id: Text {
    db.number_in(author.first_id(), id) is some(number)
      and number < author.draft.number()
      and db.reports.row((id, reader_id, 1)) is not none
  }

  db.has_reported_on_any(reader_id, db.drafts_before(author.first_id(), author.draft.number()))
}

// How far the furthest reader has got, even if they've been removed, since they may come back.
pub fn chapters_read(db: State, author: Author) -> Int {
  claim result == 0 or db.reports.count_by(it => it.chapter, (author.draft_id, result)) > 0
  claim every n in result + 1..=author.draft.story.chapters.size {
    db.reports.count_by(it => it.chapter, (author.draft_id, n)) == 0
  }

  var count: Int = author.draft.story.chapters.size
  while count > 0 and db.reports.count_by(it => it.chapter, (author.draft_id, count)) == 0 {
    count -= 1
  }

  count
}

pub fn check_has_reader(db: State, author: Author, reader_id: Str) {
  if not db.readers.has((author.draft_id, reader_id)) {
    fail calls.not_found("That person isn't reading this book.")
  }
}

// The books that the user is an author of, newest first, each at its newest draft.
pub fn books_written(db: State, user: User) -> List<Author> {
  ids = db.drafts.all_with_key(it => it.author, user.id).reversed().keys()
  ids.map(id => author(db, user.id, db.newest_draft_id(id)))
}

pub fn check_room_for_book(db: State, user_id: Str) {
  if db.drafts.count_by(it => it.author, user_id) >= max_books_per_author {
    fail calls.invalid(
      "You can be an author of up to {max_books_per_author} books. Delete one first."
    )
  }
}

// ## Readers

// A test reader who hasn't been removed, the draft that they're reading, and its book.
pub check TestReader {
  pub readonly id: Text,
  pub readonly draft_id: Text,
  pub readonly draft: Draft,
  pub readonly book: Book,
}

pub fn reader(db: State, user_id: Str, draft_id: Str) -> TestReader {
  claim succeeds == (db.readers.row((draft_id, user_id))?.is_removed == false)
  claim if succeeds {
    result.id == user_id and result.draft_id == draft_id and db.drafts.row(draft_id) == result.draft
  }

  joined = db.readers.get((draft_id, user_id)) else fail calls.not_found(no_such_book)
  if joined.is_removed { fail calls.forbidden(was_removed) }
  draft = db.drafts.get(draft_id) else panic("a draft's readers go when it does")
  book = db.book_of(draft) else panic(drafts_have_books)
  TestReader { id: user_id, draft_id, draft, book }
}

// The drafts that the user is reading, newest first.
pub fn drafts_read(db: State, user: User) -> List<TestReader> {
  claim if succeeds {
    every reading in result { reading.id == user.id }
  }

  var found = List<TestReader>()
  for row in db.readers.all_with_key(it => it.person, user.id).reversed() {
    if not row.value().is_removed { found.push(reader(db, user.id, row.key().0)) }
  }

  found
}

pub fn own_report(db: State, reader: TestReader, number: Int) -> Report? {
  stored = try db.reports.get((reader.draft_id, reader.id, number))
  stored.read(private_rows.read_as(reader.id)) else panic(reader_owns_reports)
}

// In the order of their chapters. Each is fetched by its whole key, from which secrecy.stet can
// prove that nobody else's makes a difference.
pub fn own_reports(db: State, reader: TestReader) -> List<Report> {
  numbers = List.filled_by(reader.draft.story.chapters.size, i => i + 1)
  rows = numbers.map(number => db.reports.get((reader.draft_id, reader.id, number)))
  read_own(rows, reader.id)
}

fn read_own(rows: [Private<Report>?], reader_id: Str) -> List<Report> {
  claim (result.size >= rows.size) == every row in rows { row is not none }

  rows.filter_map(row => {
    stored = try row
    some(stored.read(private_rows.read_as(reader_id)) else panic(reader_owns_reports))
  })
}

// Whether they've reported on a later draft.
pub fn has_moved_on(db: State, reader: TestReader) -> Bool {
  later = db.drafts_after(reader.draft.first_id(reader.draft_id), reader.draft.number())
  db.has_reported_on_any(reader.id, later)
}

pub fn has_reported(db: State, user_id: Str, draft_id: Str, number: Int) -> Bool {
  db.reports.has((draft_id, user_id, number))
}

// ## Someone who is invited to be an author

// This is more than one account can send, so that no one stranger can crowd out the rest.
const max_invitations_shown = 2 * max_books_per_author

// The newest books that the user is invited to, each by its first draft's id.
pub fn books_invited_to(db: State, user: User) -> List<Text> {
  email = person(db, user.id).email
  db.drafts.all_with_key(it => it.invited, email).reversed().limit(max_invitations_shown).keys()
}

pub fn book_invited_to(db: State, user_id: Str, first_id: Str) -> Book {
  claim if succeeds {
    db.book(first_id) is some(saved) and identical(saved, result)
  }

  if db.book(first_id) is some(book) and book.coauthor == :invited(person(db, user_id).email) {
    return book
  }

  fail calls.not_found("That invitation is no longer open.")
}

// ## Someone who has a draft's code

// Returns its id, the draft and its book, if the user may become one of its readers or already is.
pub fn draft_to_join(db: State, user_id: Str, typed_code: Str) -> (Text, Draft, Book) {
  (draft_id, draft) = db.drafts.find(it => it.code, reader_code.from_typed(typed_code))
    else fail calls.not_found("No book has that code. Check it, or ask the authors for a new one.")
  book = db.book_of(draft) else panic(drafts_have_books)
  refusal = why_not_join(standing(db, user_id, draft_id, book), is_closed: draft.stage is :closed)
  if refusal is some(reason) { fail calls.forbidden(reason) }
  (draft_id, draft, book)
}

type Standing = author | invited | reader | removed | outsider

table why_not_join(standing: Standing, is_closed: Bool) -> Str? {
  :reader   | _     => none
  :author   | _     => "You wrote this book, so you can't be one of its test readers."
  :invited  | _     => "You're invited to be this book's second author. Answer that on your shelf."
  :removed  | _     => was_removed
  :outsider | true  => "This book's test reading has closed."
  :outsider | false => none
}

fn standing(db: State, user_id: Str, draft_id: Str, book: Book) -> Standing {
  if book.has_author(user_id) { return :author }
  if db.readers.get((draft_id, user_id)) is some(reader) {
    return if reader.is_removed { :removed } else { :reader }
  }

  if book.coauthor == :invited(person(db, user_id).email) { :invited } else { :outsider }
}

pub fn has_joined_as_reader(db: State, user_id: Str, draft_id: Str) -> Bool {
  db.readers.has((draft_id, user_id))
}

pub fn has_joined_any_draft(db: State, user_id: Str, first_id: Text) -> Bool {
  claim result == any id: Text {
    db.number_in(first_id, id) is not none and db.readers.row((id, user_id)) is not none
  }

  db.draft_ids(first_id).any(draft_id => has_joined_as_reader(db, user_id, draft_id))
}
