// Who may see and do what. Queries and mutations get their rows from these functions, and don't
// test the user themselves.
import server/backend { User }
import ./state { Book, State }

pub fn name_of(db: State, person_id: Str) -> Text {
  db.people.get(person_id)?.name else panic("joining saves a name")
}

// The books that the user is an author of, with their ids, newest first.
pub fn books_written(db: State, user: User) -> List<(Text, Book)> {
  db.books.all_with_key(it => it.author, user.id).reversed().map(row => (row.key(), row.value()))
}
