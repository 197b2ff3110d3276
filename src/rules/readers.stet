// Who becomes a draft's reader, and who removes one.
part of rules

pub inline fn guard_readers(before: State, after: State, edit tx: Tx) {
  readers_join = tx.keeps_rule(
    "readers join by themselves, and only the authors remove one",
    readers_join_and_authors_remove(before, after, tx.user_id),
  )
  proved require readers_join

  newcomers = tx.keeps_rule(
    "a newcomer only joins a draft that isn't closed",
    newcomers_join_unclosed_drafts(before, after),
  )
  proved require newcomers

  one_role = tx.keeps_rule(
    "nobody is both an author and a reader of one book",
    authors_are_not_readers(before, after),
  )
  proved require one_role
}

fn readers_join_and_authors_remove(before: State, after: State, user_id: Str) -> Bool {
  after.readers.all_changes(before.readers, ((draft_id, reader_id), old_reader, new_reader) => {
    if old_reader is none { return reader_id == user_id }

    // Their row has to stay, since it's what keeps them from becoming an author.
    is_author(before, draft_id, user_id)
      and (new_reader is not none or not after.drafts.has(draft_id))
  })
}

fn newcomers_join_unclosed_drafts(before: State, after: State) -> Bool {
  after.readers.all_changes(before.readers, ((draft_id, _), old_reader, _) => {
    old_reader is not none or after.drafts.get(draft_id)?.stage is some(:preparing | :open)
  })
}

// This could be broken by adding a reader, or by adding an author.
fn authors_are_not_readers(before: State, after: State) -> Bool {
  after.readers.all_changes(before.readers, ((draft_id, reader_id), old_reader, _) => {
    old_reader is not none or not is_author(after, draft_id, reader_id)
  })
    and after.drafts.all_changes(before.drafts, (first_id, old_draft, new_draft) => {
      coauthor = new_draft?.book()?.coauthor
      some(:joined(id)) = coauthor else return true
      coauthor == old_draft?.book()?.coauthor
        or after.draft_ids(first_id).all(draft_id => not after.readers.has((draft_id, id)))
    })
}
