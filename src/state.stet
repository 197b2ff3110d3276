// What the server saves. Rows are held in memory, and each change is synced to a log on disk before
// the reply is sent. rules/ and invariants.stet say what every change has to follow.
import server/members
import server/private_rows { Private }
import server/saved_state
import server/store
import ../share/guess { Guess }
import ../share/solution { Solution }
import ../share/story { Stage, Story }
import ../share/words { Name, Title }
import ./invariants
import ./rules

part state_drafts

// `email` is the address that they confirmed as they joined, as `spelling.address_key` spells it.
pub data Person { name: Name, email: Text }

pub type Coauthor = nobody | invited(email: Text) | joined(id: Text)

// Anyone can make an account, and every book is held in memory.
pub const max_books_per_author = 100

// What all of a book's drafts share. The founder is the author who started the book.
pub data Book { title: Title, founder_id: Text, coauthor: Coauthor = :nobody }

pub const max_drafts = 10

pub type LaterNumber = Int where 2 <= it <= max_drafts

// A book has no row or id of its own. It's saved in its first draft, which is never discarded.
pub type Place = first(book: Book) | later(first_id: Text, number: LaterNumber)

pub data Draft {
  place: Place,
  story: Story = Story {},
  stage: Stage = :preparing,
  reader_code: Text,
}

pub Draft is store.Row {
  version = 2

  fn upgrade(take old: BookV1) -> Draft {
    book = Book { title: old.title, founder_id: old.founder_id, coauthor: old.coauthor }
    Draft { place: :first(book), story: old.story, stage: old.stage, reader_code: old.reader_code }
  }
}

// A book as it was saved before there were drafts.
data BookV1 {
  title: Title,
  founder_id: Text,
  coauthor: Coauthor = :nobody,
  story: Story = Story {},
  stage: Stage = :preparing,
  reader_code: Text,
}

pub BookV1 is store.Row

pub fn Draft.number(self) -> Int {
  if @place is :later(_, number) { number } else { 1 }
}

pub fn Draft.first_id(self, own_id: Str) -> Text {
  if @place is :later(first_id, _) { first_id } else { own_id }
}

// The book that's saved in this draft, if it's a first one.
pub fn Draft.book(self) -> Book? {
  if @place is :first(book) { book } else { none }
}

pub fn Book.has_author(self, person_id: Str) -> Bool {
  // The rules and the routes both call this, so they'd share any mistake in it.
  claim result == (person_id == @founder_id or @coauthor == :joined(Text(person_id)))

  @founder_id == person_id or (@coauthor is :joined(id) and id == person_id)
}

// `author` and `invited` find a book, by its first draft. `place` is that draft's id and a number.
pub data DraftIndexes {
  author: store.Index<Text>,
  invited: store.Index<Text>,
  code: store.Index<Text>,
  place: store.Index<(Text, Int)>,
}

pub DraftIndexes is store.Indexes<Text, Draft> {
  fn add_keys(edit self, id: Text, draft: Draft) {
    @code.add_unique(draft.reader_code)
    @place.add_unique((draft.first_id(id), draft.number()))
    :first(book) = draft.place else return
    @author.add(book.founder_id)
    match book.coauthor {
      :nobody => {}
      :invited(email) => @invited.add(email)
      :joined(author_id) => @author.add(author_id)
    }
  }
}

pub data Reader { is_removed: Bool }

pub data ReaderIndexes { person: store.Index<Text> }

pub ReaderIndexes is store.Indexes<(Text, Text), Reader> {
  fn add_keys(edit self, key: (Text, Text), _reader: Reader) { @person.add(key.1) }
}

pub data Report { guess: Guess, at: Moment }

// The draft's id, the reader's account id and the chapter's number.
pub type ReportKey = (Text, Text, Int)

// `chapter` is a draft's id and a chapter's number. An index isn't private, so none has a guess in
// it.
pub data ReportIndexes { chapter: store.Index<(Text, Int)> }

pub ReportIndexes is store.Indexes<ReportKey, Private<Report>> {
  fn add_keys(edit self, key: ReportKey, _report: Private<Report>) { @chapter.add((key.0, key.2)) }
}

pub type State {
  pub people: store.Table<Text, Person> = store.Table(),  // by account id
  pub drafts: store.Table<Text, Draft, store.InMemory, DraftIndexes> = store.Table(),

  // By draft id, which is also each row's owner. A draft has none until its authors mark something.
  pub solutions: store.Table<Text, Private<Solution>> = store.Table(),

  // By draft id and account id.
  pub readers: store.Table<(Text, Text), Reader, store.InMemory, ReaderIndexes> = store.Table(),

  // Each row's owner is its reader.
  pub reports: store.Table<ReportKey, Private<Report>, store.InMemory, ReportIndexes> =
    store.Table(),
}

// The drafts keep the name under which they were saved when a book had only one.
pub State is store.Tables { drafts as "books" }

pub const database = saved_state.Database<State>.new()

// Users sign in with an email address that they've shown is theirs. Their session is in a cookie.
pub const store_options: saved_state.Options = saved_state.Options {
  members: members.Options { token_transport: :cookie, names: :confirmed_emails },
}

pub State is saved_state.Stored {
  keeps_members = true
  keeps_jobs = true

  // This runs after every change. If a rule is broken, nothing is saved.
  fn rules(before: State, after: State, edit tx: saved_state.Tx) {
    // A new table won't compile until it's listed here, and so can't be left without a rule.
    State { people: _, drafts: _, solutions: _, readers: _, reports: _ } = after

    rules.guard_people(before, after, edit tx)
    rules.guard_authors(before, after, edit tx)
    rules.guard_drafts(before, after, edit tx)
    rules.guard_readers(before, after, edit tx)
    rules.guard_reports(before, after, edit tx)
    rules.guard_secrets(before, after, edit tx)
    rules.guard_stories(before, after, edit tx)

    // No mutation can trip the invariants below if it starts on valid rows.
    if not tx.skips_proof {
      proved require if invariants.is_valid(before) { invariants.is_valid(after) }
    }
  }

  // This also runs after every change, and on all the rows when a new release starts.
  fn invariants(before: State, after: State, edit checks: saved_state.Checks) {
    checks.guard_rule(
      "a chapter in which someone first appears stays in the draft",
      invariants.entrances_stay(before, after),
    )
    checks.guard_rule(
      "a solution marks only its draft's chapters and characters, and each false trail has a chapter",
      invariants.solutions_fit_their_drafts(before, after),
    )
    checks.guard_rule(
      "each report belongs to one of its draft's readers",
      invariants.reports_have_readers(before, after),
    )

    // Rows that pass those are valid, which the proof in `rules` takes for granted. The first two
    // lines are steps toward the third.
    proved require if invariants.is_valid(before) and checks.have_passed() {
      every id: Text { invariants.draft_is_valid(after, id) }
    }

    proved require if invariants.is_valid(before) and checks.have_passed() {
      every id: Text { invariants.solution_is_valid(after, id) }
    }

    proved require if invariants.is_valid(before) and checks.have_passed() {
      invariants.is_valid(after)
    }
  }
}
