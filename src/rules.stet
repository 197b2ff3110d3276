// The rules about saved data. Each compares the State before a change with the State after it, and
// state.stet applies them to every change. `user_id` is whoever is making it.
import server/private_rows { Private }
import ../share/solution { Solution }
import ../share/story { Chapter, Character, CharacterId }
import ./spelling { name_key }
import ./state { Book, Draft, max_books_per_author, Report, ReportKey, State }

pub fn only_own_person(before: State, after: State, user_id: Str) -> Bool {
  after.people.all_changes(before.people, (id, _, _) => id == user_id)
}

// An invitation goes by this address, so whoever could edit theirs could take someone else's.
pub fn addresses_stay(before: State, after: State) -> Bool {
  after.people.all_changes(before.people, (_, old_person, new_person) => {
    old_person is none or new_person?.email == old_person?.email
  })
}

pub fn only_authors_change_drafts(before: State, after: State, user_id: Str) -> Bool {
  after.drafts.all_changes(before.drafts, (_, old_draft, new_draft) => match old_draft {
    some(draft) => is_author_of(before, draft, user_id)
      or (new_draft is some(answered) and answers_invitation(before, draft, answered, user_id))
    none => match new_draft?.place {
      some(:later(first_id, _)) => is_author(before, first_id, user_id)
      else => new_draft?.book()?.founder_id == user_id
    }
  })
}

fn answers_invitation(db: State, was: Draft, now: Draft, user_id: Str) -> Bool {
  (:first(book), :first(answered)) = (was.place, now.place) else return false
  is_invited(db, book, user_id)
    and now == Draft { ..was, place: :first(Book { ..book, coauthor: answered.coauthor }) }
    and answered.coauthor is not :invited(_)
}

pub fn authors_are_invited_and_stay(before: State, after: State, user_id: Str) -> Bool {
  after.drafts.all_changes(before.drafts, (_, old_draft, new_draft) => {
    book = new_draft?.book() else return true
    previous = old_draft?.book() else return book.coauthor is not :joined(_)
    book.founder_id == previous.founder_id and match (previous.coauthor, book.coauthor) {
      (:joined(_), _) => book.coauthor == previous.coauthor
      (_, :joined(id)) => id == user_id and is_invited(before, previous, user_id)
      else => true
    }
  })
}

// Someone who had more books before there was a limit can still work on them.
pub fn authors_keep_to_their_limit(before: State, after: State) -> Bool {
  after.drafts.all_changes(before.drafts, (_, old_draft, new_draft) => {
    book = new_draft?.book() else return true
    previous = old_draft?.book() else return is_within_limit(after, book.founder_id)
    :joined(id) = book.coauthor else return true
    previous.coauthor == book.coauthor or is_within_limit(after, id)
  })
}

fn is_within_limit(db: State, author_id: Text) -> Bool {
  db.drafts.count_by(it => it.author, author_id) <= max_books_per_author
}

pub fn only_founder_deletes(before: State, after: State, user_id: Str) -> Bool {
  after.drafts.all_changes(before.drafts, (_, old_draft, new_draft) => {
    book = old_draft?.book() else return true
    new_draft is not none or book.founder_id == user_id
  })
}

pub fn drafts_keep_their_places(before: State, after: State) -> Bool {
  after.drafts.all_changes(before.drafts, (id, old_draft, new_draft) => {
    (some(previous), some(draft)) = (old_draft, new_draft) else return true
    draft.first_id(id) == previous.first_id(id) and draft.number() == previous.number()
  })
}

pub fn drafts_begin_as_copies(before: State, after: State) -> Bool {
  after.drafts.all_changes(before.drafts, (id, old_draft, new_draft) => {
    (none, some(draft)) = (old_draft, new_draft) else return true
    :later(first_id, _) = draft.place else return true
    before.draft_ids(first_id).any(source_id => is_copy(before, source_id, after, id))
  })
}

pub fn is_copy(before: State, source_id: Text, after: State, id: Text) -> Bool {
  (some(source), some(draft)) =
    (before.drafts.get(source_id), after.drafts.get(id)) else return false
  draft.number() == source.number() + 1
    and draft.stage is :preparing
    and draft.story == source.story
    and solution_of(after, id) == solution_of(before, source_id)
}

fn solution_of(db: State, draft_id: Text) -> Solution? {
  stored = db.solutions.get(draft_id) else return Solution {}
  stored.read(private_rows.read_as(draft_id))
}

// Whether this change starts a later draft, which `drafts_begin_as_copies` makes an exact copy.
fn is_new_copy(old_draft: Draft?, new_draft: Draft?) -> Bool {
  old_draft is none and new_draft?.place is some(:later(_, _))
}

// This is about a draft that goes while its book stays.
pub fn only_unjoined_newest_drafts_go(before: State, after: State) -> Bool {
  after.drafts.all_changes(before.drafts, (id, old_draft, new_draft) => {
    (some(:later(first_id, number)), none) = (old_draft?.place, new_draft) else return true
    not after.drafts.has(first_id)
      or (before.drafts_after(first_id, number).is_empty() and before.readers.count_under(id) == 0)
  })
}

pub fn nothing_outlasts_its_draft_or_book(before: State, after: State) -> Bool {
  after.drafts.all_changes(before.drafts, (id, old_draft, new_draft) => {
    new_draft is not none
      or (not after.solutions.has(id)
        and after.readers.count_under(id) == 0
        and after.reports.count_under(id) == 0
        and (old_draft?.book() is none or after.draft_ids(id).is_empty()))
  })
}

pub fn only_authors_change_solutions(before: State, after: State, user_id: Str) -> Bool {
  after.solutions.all_changes(before.solutions, (draft_id, _, _) => {
    is_author(before, draft_id, user_id)
      or (not before.drafts.has(draft_id) and is_author(after, draft_id, user_id))
  })
}

pub fn readers_join_and_authors_remove(before: State, after: State, user_id: Str) -> Bool {
  after.readers.all_changes(before.readers, ((draft_id, reader_id), old_reader, new_reader) => {
    if old_reader is none { return reader_id == user_id }

    // Their row has to stay, since it's what keeps them from becoming an author.
    is_author(before, draft_id, user_id)
      and (new_reader is not none or not after.drafts.has(draft_id))
  })
}

pub fn newcomers_join_unclosed_drafts(before: State, after: State) -> Bool {
  after.readers.all_changes(before.readers, ((draft_id, _), old_reader, _) => {
    old_reader is not none or after.drafts.get(draft_id)?.stage is some(:preparing | :open)
  })
}

// This could be broken by adding a reader, or by adding an author.
pub fn authors_are_not_readers(before: State, after: State) -> Bool {
  after.readers.all_changes(before.readers, ((draft_id, reader_id), old_reader, _) => {
    old_reader is not none or not is_author(after, draft_id, reader_id)
  })
    and after.drafts.all_changes(before.drafts, (first_id, old_draft, new_draft) => {
      coauthor = new_draft?.book()?.coauthor
      some(:joined(id)) = coauthor else return true
      coauthor == old_draft?.book()?.coauthor
        or after.draft_ids(first_id).all(draft_id => not after.readers.has((draft_id, id)))
    })
}

// A draft that has a report has a reader, and so only goes with its book.
pub fn reports_are_final(before: State, after: State) -> Bool {
  after.reports.all_changes(before.reports, ((draft_id, _, _), old_report, new_report) => {
    old_report is none or (new_report is none and not after.drafts.has(draft_id))
  })
}

pub fn reports_come_in_order(before: State, after: State) -> Bool {
  after.reports.all_changes(before.reports, ((draft_id, reader_id, number), old_report, _) => {
    old_report is not none
      or (1 <= number <= (after.drafts.get(draft_id)?.story.chapters.size else 0)
        and (number == 1 or before.reports.has((draft_id, reader_id, number - 1))))
  })
}

pub fn only_readers_report(before: State, after: State, user_id: Str) -> Bool {
  after.reports.all_changes(before.reports, ((draft_id, reader_id, _), _, new_report) => {
    report = new_report else return true
    reader_id == user_id
      and report.owner == user_id
      and before.readers.get((draft_id, user_id))?.is_removed == false
      and before.drafts.get(draft_id)?.stage == :open
  })
}

// Otherwise they'd count there with what they had learned from the later one.
pub fn readers_never_go_back_a_draft(before: State, after: State) -> Bool {
  after.reports.all_changes(before.reports, ((draft_id, reader_id, _), _, new_report) => {
    if new_report is none { return true }
    draft = before.drafts.get(draft_id) else return false
    later = before.drafts_after(draft.first_id(draft_id), draft.number())
    not before.has_reported_on_any(reader_id, later)
  })
}

// Readers are sent parts of these rows, so a secret could show in one that was saved along with it.
// A new draft is saved with its solution, but is only a copy.
pub fn secrets_leave_no_trace(before: State, after: State) -> Bool {
  has_new_secret = not after.solutions.all_changes(before.solutions, (_, _, row) => row is none)
    or not after.reports.all_changes(before.reports, (_, _, row) => row is none)
  not has_new_secret
    or (after.people.all_changes(before.people, (_, _, _) => false)
      and after.drafts.all_changes(before.drafts, (_, was, now) => is_new_copy(was, now))
      and after.readers.all_changes(before.readers, (_, _, _) => false))
}

// Authors may put a first appearance later, and a reader can then stay with that suspect.
pub fn suspects_have_appeared(before: State, after: State) -> Bool {
  after.reports.all_changes(before.reports, ((draft_id, reader_id, number), _, new_report) => {
    report = new_report else return true
    suspect = suspect_in(report) else return true
    last = before.reports.get((draft_id, reader_id, number - 1))
    if last is some(earlier) and suspect_in(earlier) == suspect { return true }
    after.drafts.get(draft_id) is some(draft)
      and draft.story.cast_by(number).any(met => met.id == suspect)
  })
}

// Names that were saved before there was such a rule may stay as they are, and be copied.
pub fn new_names_stand_out(before: State, after: State) -> Bool {
  after.drafts.all_changes(before.drafts, (_, old_draft, new_draft) => {
    if is_new_copy(old_draft, new_draft) { return true }
    draft = new_draft else return true
    draft.story.cast.all(character => {
      (old_draft is some(previous) and had_name(previous, character))
        or stands_out(draft, character)
    })
  })
}

fn had_name(draft: Draft, character: Character) -> Bool {
  draft.story.cast.any(it => it.id == character.id and it.profile.name == character.profile.name)
}

fn stands_out(draft: Draft, character: Character) -> Bool {
  key = name_key(character.profile.name)
  key != name_key("No one")
    and draft.story.cast.all(it => it.id == character.id or name_key(it.profile.name) != key)
}

pub fn read_chapters_stay(before: State, after: State) -> Bool {
  after.drafts.all_changes(before.drafts, (draft_id, old_draft, new_draft) => {
    (some(previous), some(draft)) = (old_draft, new_draft) else return true
    keeps_read_chapters(after, draft_id, previous.story.chapters, draft.story.chapters)
  })
}

fn keeps_read_chapters(db: State, draft_id: Text, was: [Chapter], now: [Chapter]) -> Bool {
  claim result == every n in 0..was.size {
    db.reports.count_by(it => it.chapter, (draft_id, n + 1)) == 0 or now.get(n)?.id == was[n].id
  }

  for i, chapter in was {
    is_read = db.reports.count_by(it => it.chapter, (draft_id, i + 1)) > 0
    if is_read and now.get(i)?.id != chapter.id { return false }
  }

  true
}

pub fn named_characters_stay(before: State, after: State) -> Bool {
  after.drafts.all_changes(before.drafts, (draft_id, old_draft, new_draft) => {
    (some(previous), some(draft)) = (old_draft, new_draft) else return true
    gone = previous.story.cast.filter(character => draft.story.character(character.id) is none)
    gone.all(character => is_never_named(after, draft_id, character.id))
  })
}

fn is_never_named(db: State, draft_id: Text, id: CharacterId) -> Bool {
  claim result == every key: ReportKey {
    if key.0 == draft_id and db.reports.row(key) is some(report) { suspect_in(report) != id }
  }

  db.reports.all().under(draft_id).values().all(report => suspect_in(report) != id)
}

fn suspect_in(report: Private<Report>) -> CharacterId? {
  report.read(private_rows.read_as(report.owner))?.guess.suspect()
}

fn is_author(db: State, draft_id: Str, person_id: Str) -> Bool {
  db.drafts.get(draft_id) is some(draft) and is_author_of(db, draft, person_id)
}

fn is_author_of(db: State, draft: Draft, person_id: Str) -> Bool {
  db.book_of(draft) is some(book) and book.has_author(person_id)
}

fn is_invited(db: State, book: Book, person_id: Str) -> Bool {
  book.coauthor is :invited(email) and db.people.get(person_id)?.email == email
}
