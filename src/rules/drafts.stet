// How drafts begin, and how they go.
part of rules

pub inline fn guard_drafts(before: State, after: State, edit tx: Tx) {
  places_stay =
    tx.keeps_rule("a draft keeps its book and its number", drafts_keep_their_places(before, after))
  proved require places_stay

  exact_copies = tx.keeps_rule(
    "a draft begins unopened, as a copy of the one before",
    drafts_begin_as_copies(before, after),
  )
  proved require exact_copies

  drafts_stay = tx.keeps_rule(
    "only the newest draft is discarded, and only if nobody has joined it",
    only_unjoined_newest_drafts_go(before, after),
  )
  proved require drafts_stay

  nothing_left = tx.keeps_rule(
    "nothing outlasts its draft or its book",
    nothing_outlasts_its_draft_or_book(before, after),
  )
  proved require nothing_left
}

fn drafts_keep_their_places(before: State, after: State) -> Bool {
  after.drafts.all_changes(before.drafts, (id, old_draft, new_draft) => {
    (some(previous), some(draft)) = (old_draft, new_draft) else return true
    draft.first_id(id) == previous.first_id(id) and draft.number() == previous.number()
  })
}

fn drafts_begin_as_copies(before: State, after: State) -> Bool {
  after.drafts.all_changes(before.drafts, (id, old_draft, new_draft) => {
    (none, some(draft)) = (old_draft, new_draft) else return true
    :later(first_id, _) = draft.place else return true
    before.draft_ids(first_id).any(source_id => is_copy(before, source_id, after, id))
  })
}

pub fn is_copy(before: State, source_id: Text, after: State, id: Text) -> Bool {
  (some(source), some(draft)) =
    (before.drafts.get(source_id), after.drafts.get(id)) else return false
  draft.number() == source.number() + 1
    and draft.stage is :preparing
    and draft.story == source.story
    and solution_of(after, id) == solution_of(before, source_id)
}

fn solution_of(db: State, draft_id: Text) -> Solution? {
  stored = db.solutions.get(draft_id) else return Solution {}
  stored.read(private_rows.read_as(draft_id))
}

// This is about a draft that goes while its book stays.
fn only_unjoined_newest_drafts_go(before: State, after: State) -> Bool {
  after.drafts.all_changes(before.drafts, (id, old_draft, new_draft) => {
    (some(:later(first_id, number)), none) = (old_draft?.place, new_draft) else return true
    not after.drafts.has(first_id)
      or (before.drafts_after(first_id, number).is_empty() and before.readers.count_under(id) == 0)
  })
}

fn nothing_outlasts_its_draft_or_book(before: State, after: State) -> Bool {
  after.drafts.all_changes(before.drafts, (id, old_draft, new_draft) => {
    new_draft is not none
      or (not after.solutions.has(id)
        and after.readers.count_under(id) == 0
        and after.reports.count_under(id) == 0
        and (old_draft?.book() is none or after.draft_ids(id).is_empty()))
  })
}
