// Which reports are saved, and that they then stay as they are.
part of rules

pub inline fn guard_reports(before: State, after: State, edit tx: Tx) {
  reports_stay = tx.keeps_rule(
    "a report is never changed, and only goes with its book",
    reports_are_final(before, after),
  )
  proved require reports_stay

  in_order =
    tx.keeps_rule("chapters are reported on in order", reports_come_in_order(before, after))
  proved require in_order

  own_reports = tx.keeps_rule(
    "only a reader reports, in their own name, while the draft is open",
    only_readers_report(before, after, tx.user_id),
  )
  proved require own_reports

  no_way_back = tx.keeps_rule(
    "nobody reports on a draft after reporting on a later one",
    readers_never_go_back_a_draft(before, after),
  )
  proved require no_way_back

  have_appeared = tx.keeps_rule(
    "a reader only switches to a character who has appeared",
    suspects_have_appeared(before, after),
  )
  proved require have_appeared
}

// A draft that has a report has a reader, and so only goes with its book.
fn reports_are_final(before: State, after: State) -> Bool {
  after.reports.all_changes(before.reports, ((draft_id, _, _), old_report, new_report) => {
    old_report is none or (new_report is none and not after.drafts.has(draft_id))
  })
}

fn reports_come_in_order(before: State, after: State) -> Bool {
  after.reports.all_changes(before.reports, ((draft_id, reader_id, number), old_report, _) => {
    old_report is not none
      or (1 <= number <= (after.drafts.get(draft_id)?.story.chapters.size else 0)
        and (number == 1 or before.reports.has((draft_id, reader_id, number - 1))))
  })
}

fn only_readers_report(before: State, after: State, user_id: Str) -> Bool {
  after.reports.all_changes(before.reports, ((draft_id, reader_id, _), _, new_report) => {
    report = new_report else return true
    reader_id == user_id
      and report.owner == user_id
      and before.readers.get((draft_id, user_id))?.is_removed == false
      and before.drafts.get(draft_id)?.stage == :open
  })
}

// Otherwise they'd count there with what they had learned from the later one.
fn readers_never_go_back_a_draft(before: State, after: State) -> Bool {
  after.reports.all_changes(before.reports, ((draft_id, reader_id, _), _, new_report) => {
    if new_report is none { return true }
    draft = before.drafts.get(draft_id) else return false
    later = before.drafts_after(draft.first_id(draft_id), draft.number())
    not before.has_reported_on_any(reader_id, later)
  })
}

// Authors may put a first appearance later, and a reader can then stay with that suspect.
fn suspects_have_appeared(before: State, after: State) -> Bool {
  after.reports.all_changes(before.reports, ((draft_id, reader_id, number), _, new_report) => {
    report = new_report else return true
    suspect = suspect_in(report) else return true
    last = before.reports.get((draft_id, reader_id, number - 1))
    if last is some(earlier) and suspect_in(earlier) == suspect { return true }
    after.drafts.get(draft_id) is some(draft)
      and draft.story.cast_by(number).any(met => met.id == suspect)
  })
}
