// What a test reader sees and does. Nothing here reads the solution or another reader's reports, so
// no answer or refusal can give either away.
import calls
import server/backend { Tx, User }
import server/private_rows { Private }
import ../share/guess { Guess }
import ../share/reader_status { ReaderStatus }
import ../share/story { Chapter, ChapterId, CharacterId, draft_title, Stage, Story }
import ./access
import ./authors
import ./lookup
import ./state { Draft, Report, State }

pub data Suspect { key id: CharacterId, name: Text, about: Text, is_new: Bool }

// The chapter to report on next, and the characters whom the reader may name after it.
pub data Question { key chapter: ChapterId, number: Int, title: Text, suspects: List<Suspect> }

pub data Entry { key number: Int, title: Text, guess: Guess, suspect_name: Text? }

// `has_moved_on` says that they've reported on a later draft, and so can't on this one.
pub data Notebook {
  title: Text,
  authors: List<Text>,
  stage: Stage,
  has_moved_on: Bool,
  chapter_count: Int,
  entries: List<Entry>,
  question: Question?,
}

// `next_title` is that of the chapter that they're asked to read. It's blank if there's none.
pub data Progress {
  key book_id: Text,
  title: Text,
  authors: List<Text>,
  stage: Stage,
  has_moved_on: Bool,
  reported: Int,
  chapter_count: Int,
  next_title: Text,
}

// The chapter that they're asked to read and report on, if they may report now.
fn next_chapter(draft: Draft, has_moved_on: Bool, reported: Int) -> Chapter? {
  chapters = draft.story.chapters
  status = ReaderStatus(draft.stage, has_moved_on, reported, chapters.size)
  if status is :reading { chapters.get(reported) } else { none }
}

export query shelf(user: User, db: State) -> List<Progress> {
  access.drafts_read(db, user).map(reader => {
    (draft, reported) = (reader.draft, access.own_reports(db, reader).size)
    has_moved_on = access.has_moved_on(db, reader)
    Progress {
      book_id: reader.draft_id,
      title: draft_title(reader.book.title, draft.number()),
      authors: authors.names(db, reader.book),
      stage: draft.stage,
      has_moved_on,
      reported,
      chapter_count: draft.story.chapters.size,
      next_title: next_chapter(draft, has_moved_on, reported)?.title else "",
    }
  })
}

export query notebook(user: User, db: State, book_id: Text) -> Notebook {
  // The page takes a full notebook to mean that they've reported on every chapter.
  claim if succeeds {
    db.drafts.row(book_id) is some(saved)
      and (result.entries.size >= result.chapter_count) == every i in 0..saved.story.chapters.size {
        db.reports.row((book_id, user.id, i + 1)) is not none
      }
  }

  reader = access.reader(db, user.id, book_id)
  (book, draft) = (reader.book, reader.draft)
  reports = access.own_reports(db, reader)
  has_moved_on = access.has_moved_on(db, reader)
  next = next_chapter(draft, has_moved_on, reports.size)
  Notebook {
    title: draft_title(book.title, draft.number()),
    authors: authors.names(db, book),
    stage: draft.stage,
    has_moved_on,
    chapter_count: draft.story.chapters.size,
    entries: List.filled_by(reports.size, i => entry(draft.story, i + 1, reports[i].guess)),
    question: next.map(chapter => question(draft.story, chapter, reports)),
  }
}

fn entry(outline: Story, number: Int, guess: Guess) -> Entry {
  suspect = guess.suspect().map(id => {
    outline.character(id) else panic("a character who has been named stays in the draft")
  })

  Entry {
    number,
    title: outline.chapters[number - 1].title,
    guess,
    suspect_name: suspect?.profile.name,
  }
}

// The suspects are in order of name, since authors tend to think of their culprit first or last.
fn question(outline: Story, chapter: Chapter, reports: [Report]) -> Question {
  (number, last_suspect) = (reports.size + 1, reports.last()?.guess.suspect())
  suspects = outline.cast.filter_map(character => {
    entrance = outline.first_appearance(character)

    // Their last suspect's entrance may have been put later. They're then sent only the name.
    if entrance > number and last_suspect != character.id { return none }
    some(Suspect {
      id: character.id,
      name: character.profile.name,
      about: if entrance <= number { character.profile.about } else { "" },
      is_new: number > 1 and entrance == number,
    })
  })

  Question {
    chapter: chapter.id,
    number,
    title: chapter.title,
    suspects: suspects.sorted_by(suspect => suspect.name.lower_ascii()),
  }
}

spec fn knows_later_draft(db: State, user_id: Text, draft_id: Text) -> Bool {
  draft = db.drafts.row(draft_id) else return false
  any id: Text {
    db.number_in(draft.first_id(draft_id), id) is some(number)
      and number > draft.number()
      and db.reports.row((id, user_id, 1)) is not none
  }
}

// It's the next chapter of an open draft, for a reader who hasn't been removed, and hasn't reported
// on a later draft.
spec fn is_due(db: State, user_id: Text, draft_id: Text, chapter: ChapterId) -> Bool {
  draft = db.drafts.row(draft_id) else return false
  number = draft.story.number_of(chapter) else return false
  db.readers.row((draft_id, user_id))?.is_removed == false
    and draft.stage is :open
    and not knows_later_draft(db, user_id, draft_id)
    and db.reports.row((draft_id, user_id, number)) is none
    and (number == 1 or db.reports.row((draft_id, user_id, number - 1)) is not none)
}

// It names no one, or someone who has appeared by then.
spec fn has_appeared(db: State, draft_id: Text, chapter: ChapterId, guess: Guess) -> Bool {
  draft = db.drafts.row(draft_id) else return false
  number = draft.story.number_of(chapter) else return false
  if guess.suspicion is some(suspicion) {
    any character in draft.story.cast {
      character.id == suspicion.suspect and draft.story.first_appearance(character) <= number
    }
  }
}

// It names whoever they named after the chapter before.
spec fn is_same_suspect(
  db: State,
  user_id: Text,
  draft_id: Text,
  chapter: ChapterId,
  guess: Guess,
) -> Bool {
  number = db.drafts.row(draft_id)?.story.number_of(chapter) else return false
  stored = db.reports.row((draft_id, user_id, number - 1)) else return false
  number > 1
    and stored.read(private_rows.read_as(user_id)) is some(last)
    and last.guess.suspicion?.suspect == guess.suspicion?.suspect
}

// The page names the chapter that it asked about, so that an answer from a screen that's out of
// date can't be filed under a later one.
export mutation report(
  edit db: State,
  edit tx: Tx,
  book_id: Text,
  chapter: ChapterId,
  guess: Guess,
) {
  claim succeeds
    == (is_due(old db, tx.user_id, book_id, chapter)
      and (has_appeared(old db, book_id, chapter, guess)
        or is_same_suspect(old db, tx.user_id, book_id, chapter, guess)))

  // A switch decides when they solved the book, so nobody is ever made to switch.
  claim if is_due(old db, tx.user_id, book_id, chapter)
      and is_same_suspect(old db, tx.user_id, book_id, chapter, guess) {
    succeeds
  }

  // It's saved just as it was sent, under its chapter's number, and nothing else changes.
  claim if succeeds {
    db.drafts.row(book_id)?.story.number_of(chapter) is some(n)
      and db.reports.row((book_id, tx.user_id, n)) is some(saved)
      and saved.read(private_rows.read_as(tx.user_id)) == Report { guess, at: tx.now }
      and db.reports.differs_only_at((old db).reports, (book_id, tx.user_id, n))
      and identical(db, State { ..old db, reports: db.reports })
  }

  reader = access.reader(db, tx.user_id, book_id)
  if access.has_moved_on(db, reader) {
    fail calls.forbidden("You've reported on a later draft, so you can't report on this one.")
  }

  draft = reader.draft
  if draft.stage is not :open {
    fail calls.forbidden("The authors aren't taking reports just now.")
  }

  number = lookup.chapter_number(draft.story, chapter)
  if access.has_reported(db, tx.user_id, book_id, number) {
    fail calls.invalid("You've already reported on chapter {number}, and there's no going back.")
  }

  if number > 1 and not access.has_reported(db, tx.user_id, book_id, number - 1) {
    fail calls.invalid("Report on the earlier chapters first.")
  }

  last = if number > 1 { access.own_report(db, reader, number - 1) } else { none }

  // A removed character gets this refusal too, so a reader can't tell one from a latecomer.
  if guess.suspect() is some(id)
      and last?.guess.suspect() != id
      and not draft.story.cast_by(number).any(met => met.id == id) {
    fail calls.invalid("That character isn't among this chapter's suspects.")
  }

  db.reports.insert((book_id, tx.user_id, number), Private(tx.user_id, Report {
    guess,
    at: tx.now,
  }))
}
