// Proofs that a reader's answers don't depend on a secret. Nothing calls these functions. Each asks
// what a reader's screen asks, changes the secret, asks again, and claims that nothing differs.
import server/backend { User }
import server/private_rows { Private }
import ../share/solution { Solution }
import ./reading
import ./state { Report, ReportKey, State }

// A refusal can give a secret away too, so it's compared as a reply is.
type Outcome<T, E> = replied(T) | refused(E)

fn outcome<T, E>(ask: fn() -> T fails E) -> Outcome<T, E> {
  :replied(ask() catch refusal { return :refused(refusal) })
}

pub fn notebook_hides_the_solution(
  edit db: State,
  user: User,
  asked_id: Text,
  book_id: Text,
  other: Private<Solution>,
) -> ProofOnly<Bool> fails nothing {
  claim result

  before = outcome(() => reading.notebook(user, db, asked_id))
  db.solutions.put(book_id, other)
  after = outcome(() => reading.notebook(user, db, asked_id))
  proof_only(identical(before, after))
}

pub fn notebook_hides_other_readers(
  edit db: State,
  user: User,
  asked_id: Text,
  key: ReportKey,
  other: Private<Report>,
) -> ProofOnly<Bool> fails nothing {
  claim result

  if key.1 == user.id { return proof_only(true) }
  before = outcome(() => reading.notebook(user, db, asked_id))
  db.reports.put(key, other)
  after = outcome(() => reading.notebook(user, db, asked_id))
  proof_only(identical(before, after))
}
