// How a draft's chapters and characters may change.
part of rules

pub inline fn guard_stories(before: State, after: State, edit tx: Tx) {
  names_differ = tx.keeps_rule(
    "a character is never given a name that looks like another of a reader's choices",
    new_names_stand_out(before, after),
  )
  proved require names_differ

  chapters_stay = read_chapters_stay(before, after)
  tx.guard_rule("a chapter that has been reported on keeps its place", chapters_stay)

  characters_stay = named_characters_stay(before, after)
  tx.guard_rule("a character who has been named stays in the draft", characters_stay)

  // No mutation can trip those two guards if it starts on valid rows.
  if not tx.skips_proof {
    proved require if invariants.is_valid(before) { chapters_stay }
    proved require if invariants.is_valid(before) { characters_stay }
  }
}

// Names that were saved before there was such a rule may stay as they are, and be copied.
fn new_names_stand_out(before: State, after: State) -> Bool {
  after.drafts.all_changes(before.drafts, (_, old_draft, new_draft) => {
    if is_new_copy(old_draft, new_draft) { return true }
    draft = new_draft else return true
    draft.story.cast.all(character => {
      (old_draft is some(previous) and had_name(previous, character))
        or stands_out(draft, character)
    })
  })
}

fn had_name(draft: Draft, character: Character) -> Bool {
  draft.story.cast.any(it => it.id == character.id and it.profile.name == character.profile.name)
}

fn stands_out(draft: Draft, character: Character) -> Bool {
  key = name_key(character.profile.name)
  key != name_key("No one")
    and draft.story.cast.all(it => it.id == character.id or name_key(it.profile.name) != key)
}

fn read_chapters_stay(before: State, after: State) -> Bool {
  after.drafts.all_changes(before.drafts, (draft_id, old_draft, new_draft) => {
    (some(previous), some(draft)) = (old_draft, new_draft) else return true
    keeps_read_chapters(after, draft_id, previous.story.chapters, draft.story.chapters)
  })
}

fn keeps_read_chapters(db: State, draft_id: Text, was: [Chapter], now: [Chapter]) -> Bool {
  claim result == every n in 0..was.size {
    db.reports.count_by(it => it.chapter, (draft_id, n + 1)) == 0 or now.get(n)?.id == was[n].id
  }

  for i, chapter in was {
    is_read = db.reports.count_by(it => it.chapter, (draft_id, i + 1)) > 0
    if is_read and now.get(i)?.id != chapter.id { return false }
  }

  true
}

fn named_characters_stay(before: State, after: State) -> Bool {
  after.drafts.all_changes(before.drafts, (draft_id, old_draft, new_draft) => {
    (some(previous), some(draft)) = (old_draft, new_draft) else return true
    gone = previous.story.cast.filter(character => draft.story.character(character.id) is none)
    gone.all(character => is_never_named(after, draft_id, character.id))
  })
}

fn is_never_named(db: State, draft_id: Text, id: CharacterId) -> Bool {
  claim result == every key: ReportKey {
    if key.0 == draft_id and db.reports.row(key) is some(report) { suspect_in(report) != id }
  }

  db.reports.all().under(draft_id).values().all(report => suspect_in(report) != id)
}
