// Proof that work on one draft leaves the others alone. Nothing calls this function.
import server/backend { Tx, User }
import ./outsiders { AuthorsCall }
import ./state { ReportKey, State }

spec fn has_same_contents(was: State, now: State, id: Text) -> Bool {
  identical(was.drafts.row(id)?.story, now.drafts.row(id)?.story)
    and identical(was.solutions.row(id), now.solutions.row(id))
    and every key: ReportKey {
      key.0 != id or identical(was.reports.row(key), now.reports.row(key))
    }
}

// Short of deleting the book, nothing that an author does in one draft changes the chapters,
// characters, solution or reports of any other.
pub fn other_drafts_stay(
  edit db: State,
  edit tx: Tx,
  user: User,
  draft_id: Text,
  call: AuthorsCall,
  other_id: Text,
) -> ProofOnly<Bool> fails nothing {
  claim result

  if call is :delete or other_id == draft_id or not db.drafts.has(other_id) {
    return proof_only(true)
  }

  before = copy db

  // A call that's refused saves nothing.
  outsiders.send(edit db, edit tx, user, draft_id, call) catch _ { return proof_only(true) }
  proof_only(has_same_contents(before, db, other_id))
}
