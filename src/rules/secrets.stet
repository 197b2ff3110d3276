// What may be saved along with a solution or a report.
part of rules

pub inline fn guard_secrets(before: State, after: State, edit tx: Tx) {
  no_trace = tx.keeps_rule(
    "saving a solution or a report changes no person, draft or reader",
    secrets_leave_no_trace(before, after),
  )
  proved require no_trace
}

// Readers are sent parts of these rows, so a secret could show in one that was saved along with it.
// A new draft is saved with its solution, but is only a copy.
fn secrets_leave_no_trace(before: State, after: State) -> Bool {
  has_new_secret = not after.solutions.all_changes(before.solutions, (_, _, row) => row is none)
    or not after.reports.all_changes(before.reports, (_, _, row) => row is none)
  not has_new_secret
    or (after.people.all_changes(before.people, (_, _, _) => false)
      and after.drafts.all_changes(before.drafts, (_, was, now) => is_new_copy(was, now))
      and after.readers.all_changes(before.readers, (_, _, _) => false))
}
