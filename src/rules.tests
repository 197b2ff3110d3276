// These tests break each rule on purpose. The mutations never do, so nothing else would notice if a
// rule were weakened or removed.
import server/private_rows { Private }
import server/saved_state
import ../share/guess { Guess, Suspicion }
import ../share/solution { Ending, Plant, Solution, Trail }
import ../share/story { Chapter, ChapterId, Character, CharacterId, Profile, Story }
import ../share/words { Name }
import ./invariants
import ./state { Book, Draft, LaterNumber, Person, Reader, Report }

// Ann has started a book, and has invited Cy to write it with her. Ed has reported on the first of
// its three chapters, and suspects the vicar. Ann and Di are writing another.
fn sample_state() -> State {
  var sample = State {}
  sample.people.put("cy", Person { name: "Cy", email: "cy@example.com" })
  sample.drafts.put(
    "first",
    first_draft(Book { ..anns_book, coauthor: :invited("cy@example.com") }, reader_code: "3"),
  )
  sample.drafts.put(
    "shared",
    first_draft(Book { ..anns_book, coauthor: :joined("di") }, reader_code: "2"),
  )
  sample.readers.put(("first", "ed"), Reader { is_removed: false })
  sample.reports.put(("first", "ed", 1), report_by("ed"))
  sample
}

fn report_by(reader_id: Str, suspect: Str = "vicar") -> Private<Report> {
  suspicion = Suspicion { suspect: CharacterId(Text(suspect)), sureness: :hunch }
  Private(reader_id, Report { guess: Guess { suspicion }, at: Moment.epoch() })
}

fn sample_story() -> Story {
  chapter_ids: List<Text> = ["one", "two", "three"]
  Story {
    chapters: chapter_ids.map(id => Chapter { id: ChapterId(id), title: "" }),
    cast: [
      Character { id: CharacterId("vicar"), profile: Profile { name: "Vicar" } },
      Character { id: CharacterId("niece"), profile: Profile { name: "Niece" } },
      Character {
        id: CharacterId("stranger"),
        profile: Profile { name: "Stranger", enters: ChapterId("three") },
      },
    ],
  }
}

const anns_book = Book { title: "The Ninth Guest", founder_id: "ann" }

fn first_draft(book: Book, reader_code: Text = "1") -> Draft {
  Draft { place: :first(book), reader_code, story: sample_story(), stage: :open }
}

fn edit_draft(edit db: State, id: Str = "first", change: fn(edit Draft)) {
  _ = db.drafts.update(id, change)
}

fn edit_book(edit db: State, id: Str = "first", change: fn(edit Book)) {
  var book = db.book(id) else panic("no {id}")
  change(edit book)
  db.save_book(id, book)
}

// Returns the name of the rule that stops `user_id` from making this edit, or "" if none does.
fn broken_by(user_id: Str, before: State = sample_state(), make_edit: fn(edit State)) -> Text {
  var after = copy before, tx = saved_state.fake_tx(user_id, Moment.epoch())
  make_edit(edit after)
  saved_state.run_rules(before, after, edit tx)
  if tx.broken_rule is some(rule) { "{rule.text()}" } else { "" }
}

test "nobody sets another person's name or address" {
  ann = Person { name: "Ann", email: "ann@example.com" }
  expect broken_by("ann", db => db.people.put("ann", ann)) == ""
  expect broken_by("bo", db => db.people.put("ann", ann)).contains("another person's name")
}

test "a person keeps the address that they joined with" {
  (renamed, moved) = (
    Person { name: "Cyril", email: "cy@example.com" },
    Person { name: "Cy", email: "di@example.com" },
  )
  expect broken_by("cy", db => db.people.put("cy", renamed)) == ""
  expect broken_by("cy", db => db.people.put("cy", moved)).contains("keeps the address")
  expect broken_by("cy", db => db.people.remove("cy")).contains("keeps the address")
}

test "only its authors change a book or its drafts" {
  rule = "only its authors change a book or its drafts"
  expect broken_by("ann", db => edit_book(edit db, book => { book.title = "New" })) == ""
  expect broken_by("di", db => edit_book(edit db, id: "shared", book => { book.title = "New" }))
    == ""
  expect broken_by(each("bo", "cy"), db => edit_book(edit db, book => { book.title = "New" }))
    == rule
  expect broken_by("cy", db => edit_book(edit db, book => { book.coauthor = :invited("x") }))
    == rule
  expect broken_by("bo", db => db.drafts.put("new", first_draft(anns_book))) == rule
}

test "a second author joins only by accepting an invitation, and neither is ever replaced" {
  expect broken_by("cy", db => edit_book(edit db, book => { book.coauthor = :joined("cy") })) == ""
  refusals = [
    broken_by("ann", db => edit_book(edit db, book => { book.coauthor = :joined("cy") })),
    broken_by("cy", db => edit_book(edit db, book => { book.coauthor = :joined("bo") })),
    broken_by("ann", db => db.drafts.put("new", first_draft(Book {
      ..anns_book,
      coauthor: :joined("cy"),
    }))),
    broken_by("ann", db => edit_book(edit db, id: "shared", book => { book.coauthor = :nobody })),
    broken_by("di", db => edit_book(edit db, id: "shared", book => { book.founder_id = "di" })),
  ]

  expect refusals.all(rule => rule.starts_with("a second author"))
}

test "nobody becomes an author of too many books" {
  count = each(99, 100, 101)
  var before = sample_state()
  cys_book = Book { ..anns_book, founder_id: "cy" }
  for n in 0..count {
    before.drafts.put("cy {n}", first_draft(cys_book, reader_code: "cy {n}"))
  }

  rule = if count < 100 { "" } else { "nobody becomes an author of too many books" }
  expect broken_by("cy", before: before, db => db.drafts.put("new", first_draft(cys_book))) == rule
  expect broken_by("cy", before: before, db => {
    edit_book(edit db, book => { book.coauthor = :joined("cy") })
  }) == rule

  expect broken_by("cy", before: before, db => {
    edit_book(edit db, id: "cy 0", book => { book.title = "New" })
  }) == ""
}

fn broken_by_naming(id: Text, name: Name) -> Text {
  broken_by("ann", db => edit_draft(edit db, draft => {
    draft.story.cast.retain(character => character.id != CharacterId(id))
    draft.story.cast.push(Character { id: CharacterId(id), profile: Profile { name } })
  }))
}

test "a character is never given a name that looks like another of a reader's choices" {
  id: Text = each("niece", "newcomer")
  expect broken_by_naming(id, "Cook") == ""
  expect broken_by_naming(id, "VICAR ").contains("looks like another")
  expect broken_by_naming(id, "no  one").contains("looks like another")
}

test "only its authors change a draft's solution" {
  blank = Private("first", Solution {})
  expect broken_by("ann", db => db.solutions.put("first", blank)) == ""
  expect broken_by("bo", db => db.solutions.put("first", blank)).contains("solution")
}

test "readers join by themselves, and only the authors remove one" {
  (reading, removed) = (Reader { is_removed: false }, Reader { is_removed: true })
  expect broken_by("bo", db => db.readers.put(("first", "bo"), reading)) == ""
  expect broken_by("ann", db => db.readers.put(("first", "ed"), removed)) == ""
  expect broken_by("ann", db => db.readers.put(("first", "bo"), reading))
    .starts_with("readers join")
  expect broken_by("ed", db => db.readers.put(("first", "ed"), removed)).starts_with("readers join")
  expect broken_by("ann", db => db.readers.remove(("first", "ed"))).starts_with("readers join")
}

test "a newcomer only joins a draft that isn't closed" {
  reading = Reader { is_removed: false }
  var before = sample_state()
  edit_draft(edit before, draft => { draft.stage = :preparing })
  expect broken_by("bo", before: before, db => db.readers.put(("first", "bo"), reading)) == ""

  edit_draft(edit before, draft => { draft.stage = :closed })
  draft_id: Text = each("first", "no such draft")
  expect broken_by("bo", before: before, db => db.readers.put((draft_id, "bo"), reading))
    == "a newcomer only joins a draft that isn't closed"

  // Its authors can still bring back someone whom they had removed.
  before.readers.put(("first", "ed"), Reader { is_removed: true })
  expect broken_by("ann", before: before, db => db.readers.put(("first", "ed"), reading)) == ""
}

test "nobody is both an author and a reader of one book" {
  reading = Reader { is_removed: false }
  expect broken_by("di", db => db.readers.put(("shared", "di"), reading)).contains("is both")

  var before = sample_state()
  before.readers.put(("first", "cy"), reading)
  expect broken_by("cy", before: before, db => {
    edit_book(edit db, book => { book.coauthor = :joined("cy") })
  }).contains("is both")
}

test "a report is never changed, and only goes with its book" {
  (user, rule) = (each("ed", "ann"), "a report is never changed, and only goes with its book")
  expect broken_by(user, db => db.reports.remove(("first", "ed", 1))) == rule
  expect broken_by(
    user,
    db => db.reports.put(("first", "ed", 1), report_by("ed", suspect: "niece")),
  ) == rule
}

test "chapters are reported on in order" {
  expect broken_by("ed", db => db.reports.put(("first", "ed", 2), report_by("ed"))) == ""
  expect broken_by("ed", db => db.reports.put(("first", "ed", each(0, 3, 4)), report_by("ed")))
    == "chapters are reported on in order"
}

test "only a reader reports, in their own name, while the draft is open" {
  var removed = sample_state(), closed = sample_state()
  removed.readers.put(("first", "ed"), Reader { is_removed: true })
  edit_draft(edit closed, draft => { draft.stage = :closed })
  refusals = [
    broken_by("ann", db => db.reports.put(("first", "ed", 2), report_by("ed"))),
    broken_by("bo", db => db.reports.put(("first", "bo", 1), report_by("bo"))),
    broken_by("ed", db => db.reports.put(("first", "ed", 2), report_by("bo"))),
    broken_by("ed", before: removed, db => db.reports.put(("first", "ed", 2), report_by("ed"))),
    broken_by("ed", before: closed, db => db.reports.put(("first", "ed", 2), report_by("ed"))),
  ]

  expect refusals.all(rule => rule.starts_with("only a reader reports"))
}

test "saving a solution or a report changes no person, draft or reader" {
  refusals = [
    broken_by("ann", db => {
      db.solutions.put("first", Private("first", Solution {}))
      edit_draft(edit db, draft => draft.story.cast.swap(0, 1))
    }),
    broken_by("ann", db => {
      db.solutions.put("first", Private("first", Solution {}))
      db.readers.put(("first", "ed"), Reader { is_removed: true })
    }),
    broken_by("ed", db => {
      db.reports.put(("first", "ed", 2), report_by("ed"))
      db.people.put("ed", Person { name: "Ed, who suspects the vicar", email: "ed@example.com" })
    }),
  ]

  expect refusals.all(rule => rule.starts_with("saving a solution or a report"))
}

test "a reader only switches to a character who has appeared" {
  report = report_by("ed", suspect: each("stranger", "nobody at all"))
  expect broken_by("ed", db => db.reports.put(("first", "ed", 2), report)).contains("has appeared")

  // Ed can stay with the vicar after his entrance is put later, but Bo can't begin with him.
  var before = sample_state()
  edit_draft(edit before, draft => { draft.story.cast[0].profile.enters = ChapterId("three") })
  before.readers.put(("first", "bo"), Reader { is_removed: false })
  expect broken_by("ed", before: before, db => db.reports.put(("first", "ed", 2), report_by("ed")))
    == ""
  expect broken_by("bo", before: before, db => db.reports.put(("first", "bo", 1), report_by("bo")))
    .contains("has appeared")
}

test "a chapter that has been reported on keeps its place" {
  expect broken_by("ann", db => edit_draft(edit db, draft => draft.story.chapters.swap(1, 2))) == ""
  expect broken_by("ann", db => edit_draft(edit db, draft => draft.story.chapters.swap(0, 1)))
    .contains("keeps its place")
}

test "a character who has been named stays in the draft" {
  expect broken_by("ann", db => edit_draft(edit db, draft => draft.story.cast.truncate(1))) == ""
  expect broken_by("ann", db => edit_draft(edit db, draft => draft.story.cast.clear()))
    .contains("stays in the draft")
}

test "only the author who started a book deletes it, and nothing outlasts it" {
  expect broken_by("ann", db => db.drafts.remove("shared")) == ""
  expect broken_by("di", db => db.drafts.remove("shared"))
    .starts_with("only the author who started")
  expect broken_by("ann", db => db.drafts.remove("first"))
    == "nothing outlasts its draft or its book"
}

// ## Drafts

fn later_draft(number: LaterNumber, first_id: Text = "first") -> Draft {
  Draft {
    place: :later(first_id, number),
    reader_code: "{first_id} {number}",
    story: sample_story(),
  }
}

// Both books have a second draft, and Flo has joined that of Ann's own.
fn with_second_drafts() -> State {
  var sample = sample_state()
  sample.drafts.put("second", Draft { ..later_draft(2), stage: :open })
  sample.drafts.put("shared second", later_draft(2, first_id: "shared"))
  sample.readers.put(("second", "flo"), Reader { is_removed: false })
  sample
}

test "only a book's authors start or change a later draft, or its solution" {
  (before, outsider) = (with_second_drafts(), each("cy", "flo", "di"))
  for (user, rule) in [("ann", ""), (outsider, "only its authors change a book or its drafts")] {
    expect broken_by(user, before: before, db => db.drafts.put("third", later_draft(3))) == rule
    expect broken_by(user, before: before, db => {
      edit_draft(edit db, id: "second", draft => { draft.stage = :closed })
    }) == rule
  }

  blank = Private("second", Solution {})
  expect broken_by("ann", before: before, db => db.solutions.put("second", blank)) == ""
  expect broken_by(outsider, before: before, db => db.solutions.put("second", blank))
    == "only its authors change a draft's solution"
}

test "a draft keeps its book and its number" {
  moved = each(later_draft(3), later_draft(2, first_id: "elsewhere"), first_draft(anns_book))
  expect broken_by("ann", before: with_second_drafts(), db => db.drafts.put("second", moved))
    == "a draft keeps its book and its number"
}

test "a draft begins unopened, as a copy of the one before, even of a name that's refused today" {
  var before = sample_state()
  edit_draft(edit before, draft => { draft.story.cast[2].profile.name = "No one" })
  marked = revealing("niece", "two")
  before.solutions.put("first", Private("first", marked))
  exact = Draft { ..later_draft(2), story: before.drafts.get("first")?.story else never }
  attempts = [
    (exact, marked),
    (exact, revealing("vicar", "two")),
    (later_draft(2), marked),
    (Draft { ..exact, stage: :open }, marked),
    (Draft { ..exact, place: :later("first", 3) }, marked),
  ]

  for i, (draft, solution) in attempts {
    expect broken_by("ann", before: before, db => {
      db.drafts.put("second", draft)
      db.solutions.put("second", Private("second", solution))
    }) == if i == 0 { "" } else { "a draft begins unopened, as a copy of the one before" }
  }
}

test "nobody is both an author of a book and a reader of a later draft" {
  var before = with_second_drafts()
  reading = Reader { is_removed: false }
  expect broken_by("di", before: before, db => db.readers.put(("shared second", "di"), reading))
    .contains("is both")

  before.readers.put(("second", "cy"), reading)
  expect broken_by("cy", before: before, db => {
    edit_book(edit db, book => { book.coauthor = :joined("cy") })
  }).contains("is both")
}

test "only the newest draft is discarded, and only if nobody has joined it" {
  var before = with_second_drafts()
  rule = "only the newest draft is discarded, and only if nobody has joined it"
  expect broken_by("di", before: before, db => db.erase_drafts(["shared second"])) == ""
  expect broken_by("flo", before: before, db => db.erase_drafts(["shared second"]))
    == "only its authors change a book or its drafts"

  before.readers.put(("second", "flo"), Reader { is_removed: each(false, true) })
  expect broken_by("ann", before: before, db => db.erase_drafts(["second"])) == rule
  before.drafts.put("shared third", later_draft(3, first_id: "shared"))
  expect broken_by("di", before: before, db => db.erase_drafts(["shared second"])) == rule
}

test "nobody reports on a draft after reporting on a later one" {
  var before = with_second_drafts()
  before.readers.put(("second", "ed"), Reader { is_removed: false })
  expect broken_by("ed", before: before, db => db.reports.put(("first", "ed", 2), report_by("ed")))
    == ""

  before.reports.put(("second", "ed", 1), report_by("ed"))
  expect broken_by("ed", before: before, db => db.reports.put(("second", "ed", 2), report_by("ed")))
    == ""
  expect broken_by("ed", before: before, db => db.reports.put(("first", "ed", 2), report_by("ed")))
    == "nobody reports on a draft after reporting on a later one"
}

test "no draft outlasts its book" {
  before = with_second_drafts()
  expect broken_by("ann", before: before, db => db.erase_drafts(["first"]))
    == "nothing outlasts its draft or its book"
  expect broken_by("ann", before: before, db => db.erase_drafts(["first", "second"])) == ""
}

// ## Invariants

test "a chapter in which someone first appears stays in the draft" {
  rule = "a chapter in which someone first appears stays in the draft"
  expect broken_by("ann", db => edit_draft(edit db, draft => {
    _ = draft.story.chapters.remove(1)
  })) == ""

  expect broken_by("ann", db => edit_draft(edit db, draft => draft.story.chapters.truncate(2)))
    == rule
  expect broken_by("ann", db => {
    edit_draft(edit db, draft => { draft.story.cast[1].profile.enters = ChapterId("four") })
  }) == rule
}

fn revealing(culprit: Text, chapter: Text) -> Solution {
  Solution { ending: Ending { culprit: CharacterId(culprit), revealed_in: ChapterId(chapter) } }
}

// The trail that's asked for comes after a sound one.
fn misleading(suspect: Text, chapters: [Text]) -> Solution {
  sound = Plant { suspect: CharacterId("vicar"), chapters: [ChapterId("one")] }
  plant = Plant { suspect: CharacterId(suspect), chapters: chapters.map(id => ChapterId(id)) }
  Solution { trails: [Trail { id: "1", plant: sound }, Trail { id: "2", plant }] }
}

fn broken_by_marking(marked: Solution, owner: Str = "first") -> Text {
  broken_by("ann", db => db.solutions.put("first", Private(owner, marked)))
}

test "a solution marks only its draft's chapters and characters, and each false trail has a chapter" {
  expect broken_by_marking(revealing("niece", "two")) == ""
  expect broken_by_marking(misleading("niece", ["one", "two"])) == ""
  refusals = [
    broken_by_marking(revealing("cook", "two")),
    broken_by_marking(revealing("niece", "four")),
    broken_by_marking(misleading("cook", ["one"])),
    broken_by_marking(misleading("niece", ["one", "four"])),
    broken_by_marking(misleading("niece", [])),
    broken_by_marking(Solution {}, owner: "ann"),
  ]

  expect refusals.all(rule => rule.starts_with("a solution marks only"))
}

test "what the solution marks stays in the draft" {
  var before = sample_state()
  marked = if each(true, false) { revealing("niece", "two") } else { misleading("niece", ["two"]) }
  before.solutions.put("first", Private("first", marked))
  expect broken_by("ann", before: before, db => {
    edit_draft(edit db, draft => { _ = draft.story.cast.remove(2) })
  }) == ""

  refusals = [
    broken_by("ann", before: before, db => {
      edit_draft(edit db, draft => { _ = draft.story.cast.remove(1) })
    }),
    broken_by("ann", before: before, db => {
      edit_draft(edit db, draft => { _ = draft.story.chapters.remove(1) })
    }),
  ]

  expect refusals.all(rule => rule.starts_with("a solution marks only"))
}

// A rule would stop each of these changes first, so this asks the invariant itself.
test "each report belongs to one of its draft's readers" {
  before = sample_state()
  var fair = copy before, misfiled = copy before, stray = copy before, orphaned = copy before
  fair.reports.put(("first", "ed", 2), report_by("ed"))
  misfiled.reports.put(("first", "ed", 2), report_by("bo"))
  stray.reports.put(("shared", "ed", 1), report_by("ed"))
  orphaned.readers.remove(("first", "ed"))
  expect [fair, misfiled, stray, orphaned].map(
    after => invariants.reports_have_readers(before, after)
  ) == [true, false, false, false]
}
