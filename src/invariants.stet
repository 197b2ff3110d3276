// How saved rows have to agree with one another. The findings panic on rows that don't. state.stet
// applies these to every change, and a new release applies them to all the rows that it starts on.
import server/private_rows
import ../share/solution { Solution }
import ../share/story { ChapterId, CharacterId, Story }
import ./state { ReportKey, State }

// ## What has to be true

spec fn has_chapter(outline: Story, id: ChapterId) -> Bool {
  any chapter in outline.chapters { chapter.id == id }
}

spec fn has_character(outline: Story, id: CharacterId) -> Bool {
  any character in outline.cast { character.id == id }
}

spec fn has_its_entrances(outline: Story) -> Bool {
  every character in outline.cast {
    if character.profile.enters is some(id) { has_chapter(outline, id) }
  }
}

spec fn fits(marked: Solution, outline: Story) -> Bool {
  (if marked.ending.culprit is some(id) { has_character(outline, id) })
    and (if marked.ending.revealed_in is some(id) { has_chapter(outline, id) })
    and every trail in marked.trails {
      has_character(outline, trail.plant.suspect)
        and trail.plant.chapters.size > 0
        and every id in trail.plant.chapters { has_chapter(outline, id) }
    }
}

pub spec fn draft_is_valid(db: State, id: Text) -> Bool {
  if db.drafts.row(id) is some(draft) { has_its_entrances(draft.story) }
}

pub spec fn solution_is_valid(db: State, id: Text) -> Bool {
  stored = db.solutions.row(id) else return true
  stored.read(private_rows.read_as(id)) is some(marked)
    and db.drafts.row(id) is some(draft)
    and fits(marked, draft.story)
}

spec fn report_is_valid(db: State, key: ReportKey) -> Bool {
  report = db.reports.row(key) else return true
  report.owner == key.1 and db.readers.row((key.0, key.1)) is not none
}

pub spec fn is_valid(db: State) -> Bool {
  (every id: Text { draft_is_valid(db, id) and solution_is_valid(db, id) })
    and every key: ReportKey { report_is_valid(db, key) }
}

pub proof fn new_state_is_valid() { claim is_valid(State {}) }

// ## How it's checked

pub fn entrances_stay(before: State, after: State) -> Bool {
  after.drafts.all_changes(before.drafts, (_, _, new_draft) => {
    draft = new_draft else return true
    has_all_entrances(draft.story)
  })
}

fn has_all_entrances(outline: Story) -> Bool {
  claim result == has_its_entrances(outline)
  claim never panics

  outline.cast.all(character => {
    id = character.profile.enters else return true
    outline.chapters.any(chapter => chapter.id == id)
  })
}

// This could be broken by changing a solution, or by changing its draft.
pub fn solutions_fit_their_drafts(before: State, after: State) -> Bool {
  after.solutions.all_changes(before.solutions, (id, _, _) => solution_fits(after, id))
    and after.drafts.all_changes(before.drafts, (id, _, _) => solution_fits(after, id))
}

fn solution_fits(db: State, draft_id: Text) -> Bool {
  claim result == solution_is_valid(db, draft_id)

  stored = db.solutions.get(draft_id) else return true
  marked = stored.read(private_rows.read_as(draft_id)) else return false
  draft = db.drafts.get(draft_id) else return false
  has_all_marked(draft.story, marked)
}

// This builds no Set, since the proof about a start has to know that it returns.
fn has_all_marked(outline: Story, marked: Solution) -> Bool {
  claim result == fits(marked, outline)
  claim never panics

  (chapters, cast) = (outline.chapters, outline.cast)
  if marked.ending.culprit is some(id) and not cast.any(it => it.id == id) { return false }
  if marked.ending.revealed_in is some(id) and not chapters.any(it => it.id == id) { return false }
  marked.trails.all(trail => {
    cast.any(it => it.id == trail.plant.suspect)
      and not trail.plant.chapters.is_empty()
      and trail.plant.chapters.all(id => chapters.any(it => it.id == id))
  })
}

// This could be broken by saving a report, or by removing its reader's row.
pub fn reports_have_readers(before: State, after: State) -> Bool {
  after.reports.all_changes(before.reports, ((draft_id, reader_id, _), _, new_report) => {
    report = new_report else return true
    report.owner == reader_id and after.readers.has((draft_id, reader_id))
  })
    and after.readers.all_changes(before.readers, (key, _, new_reader) => {
      new_reader is not none or after.reports.count_under(key) == 0
    })
}
