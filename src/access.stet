// Who may see and do what. Queries and mutations get their rows from these functions, and don't
// test the user themselves.
import calls
import server/backend { User }
import server/private_rows
import ../share/solution { Solution }
import ./state { Book, Person, State }

fn person(db: State, id: Str) -> Person { db.people.get(id) else panic("joining saves a person") }

pub fn name_of(db: State, person_id: Str) -> Text { person(db, person_id).name }

pub fn is_own_address(db: State, user_id: Str, email: Str) -> Bool {
  person(db, user_id).email == email
}

const no_such_book = "That book isn't on your shelf."

// ## Authors

// One of a book's authors, and that book. Only `author` makes one, so a function that takes one
// can't be reached without its test.
pub check Author { pub readonly book_id: Text, pub readonly book: Book }

pub fn author(db: State, user_id: Str, book_id: Str) -> Author {
  claim succeeds == (db.books.row(book_id) is some(saved) and saved.has_author(user_id))
  claim if succeeds {
    result.book_id == book_id and db.books.row(book_id) == result.book
  }

  book = db.books.get(book_id) else fail calls.not_found(no_such_book)
  if not book.has_author(user_id) { fail calls.not_found(no_such_book) }
  Author { book_id, book }
}

pub fn solution(db: State, author: Author) -> Solution {
  stored = db.solutions.get(author.book_id) else return Solution {}
  stored.read(private_rows.read_as(author.book_id)) else panic("a book owns its solution")
}

// The books that the user is an author of, with their ids, newest first.
pub fn books_written(db: State, user: User) -> List<(Text, Book)> {
  db.books.all_with_key(it => it.author, user.id).reversed().map(row => (row.key(), row.value()))
}

// ## Someone who is invited to be an author

pub fn books_invited_to(db: State, user: User) -> List<(Text, Book)> {
  email = person(db, user.id).email
  db.books.all_with_key(it => it.invited, email).map(row => (row.key(), row.value()))
}

pub fn book_invited_to(db: State, user_id: Str, book_id: Str) -> Book {
  if db.books.get(book_id) is some(book) and book.coauthor == :invited(person(db, user_id).email) {
    return book
  }

  fail calls.not_found("That invitation is no longer open.")
}
