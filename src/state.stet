// What the server saves. Rows are held in memory, and each change is synced to a log on disk before
// the reply is sent. rules.stet has the rules that every change has to follow.
import server/members
import server/saved_state
import server/store
import ../share/story { Story }
import ../share/words { Name, Title }
import ./rules

// `email` is the address that they confirmed as they joined, as `address_key` spells it.
pub data Person { name: Name, email: Text }

pub fn address_key(email: Str) -> Text { email.trim().lower_ascii() }

// The founder is the author who started the book.
pub data Book { title: Title, founder_id: Text, story: Story = Story {}, last_id: Int = 0 }

// Returns an id for a chapter or a character. One that's removed never has its id used again, so a
// screen that's out of date can't mistake a new one for it.
pub fn Book.new_id(edit self) -> Int {
  @last_id += 1
  @last_id
}

pub fn Book.has_author(self, person_id: Str) -> Bool { @founder_id == person_id }

pub data BookIndexes { author: store.Index<Text> }

pub BookIndexes is store.Indexes<Text, Book> {
  fn add_keys(edit self, _id: Text, book: Book) { @author.add(book.founder_id) }
}

pub type State {
  pub people: store.Table<Text, Person> = store.Table(),  // by account id
  pub books: store.Table<Text, Book, store.InMemory, BookIndexes> = store.Table(),
}

pub State is store.Tables

pub const database = saved_state.Database<State>.new()

// Users sign in with an email address that they've shown is theirs. Their session is in a cookie.
pub const store_options: saved_state.Options = saved_state.Options {
  members: members.Options { token_transport: :cookie, names: :confirmed_emails },
}

pub State is saved_state.Stored {
  keeps_members = true
  keeps_jobs = true

  // This runs after every change. If a rule is broken, nothing is saved.
  fn rules(before: State, after: State, edit tx: saved_state.Tx) {
    // A new table won't compile until it's listed here, and so can't be left without a rule.
    State { people: _, books: _ } = after

    own_name = tx.keeps_rule(
      "nobody sets another person's name or address",
      rules.only_own_person(before, after, tx.user_id),
    )
    proved require own_name

    own_books = tx.keeps_rule(
      "only its authors change a book",
      rules.only_authors_change_books(before, after, tx.user_id),
    )
    proved require own_books
  }
}
