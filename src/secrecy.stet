// Proofs that a reader's answers don't depend on a secret. Nothing calls these functions. Each
// makes a call that a reader can make, changes a secret, makes it again, and claims that nothing
// differs. Add one for each new export that isn't just for authors. The last two cover theirs.
import server/backend { Tx, User }
import server/private_rows { Private }
import ../share/guess { Guess }
import ../share/solution { Solution }
import ../share/story { ChapterId }
import ./authors
import ./books
import ./joining
import ./outsiders { AuthorsCall }
import ./reading
import ./state { Report, ReportKey, State }

// Any draft's solution or anyone's report, and what to put in its place. None removes it.
pub type Secret =
  | solution(draft_id: Text, other: Private<Solution>?)
  | report(key: ReportKey, other: Private<Report>?)

// The user's own reports are no secret from them, so this leaves those alone.
fn with_changed(take db: State, user_id: Str, secret: Secret) -> State {
  match secret {
    :solution(draft_id, some(other)) => db.solutions.put(draft_id, other)
    :solution(draft_id, none) => db.solutions.remove(draft_id)
    :report(key, _) if key.1 == user_id => {}
    :report(key, some(other)) => db.reports.put(key, other)
    :report(key, none) => db.reports.remove(key)
  }

  db
}

// A refusal can give a secret away too, so it's compared as a reply is.
type Outcome<T, E> = replied(T) | refused(E)

fn outcome<T, E>(ask: fn() -> T fails E) -> Outcome<T, E> {
  :replied(ask() catch refusal { return :refused(refusal) })
}

// ## Queries

inline fn query_hides<T, E>(
  db: State,
  user: User,
  secret: Secret,
  ask: fn(State) -> T fails E,
) -> ProofOnly<Bool> {
  other = with_changed(copy db, user.id, secret)
  (first, second) = (outcome(() => ask(db)), outcome(() => ask(other)))
  proof_only(identical(first, second))
}

pub fn notebook_hides(db: State, user: User, secret: Secret, draft_id: Text) -> ProofOnly<Bool>
    fails nothing {
  claim result

  query_hides(db, user, secret, saved => reading.notebook(user, saved, draft_id))
}

pub fn shelf_hides(db: State, user: User, secret: Secret) -> ProofOnly<Bool> fails nothing {
  claim result

  query_hides(db, user, secret, saved => reading.shelf(user, saved))
}

pub fn offer_hides(db: State, user: User, secret: Secret, code: Text) -> ProofOnly<Bool>
    fails nothing {
  claim result

  query_hides(db, user, secret, saved => joining.offer(user, saved, code))
}

pub fn written_hides(db: State, user: User, secret: Secret) -> ProofOnly<Bool> fails nothing {
  claim result

  query_hides(db, user, secret, saved => books.written(user, saved))
}

pub fn invitations_hide(db: State, user: User, secret: Secret) -> ProofOnly<Bool> fails nothing {
  claim result

  query_hides(db, user, secret, saved => authors.invitations(user, saved))
}

// ## Mutations

spec fn have_same_open_rows(one: State, other: State) -> Bool {
  (every id: Text { identical(one.people.row(id), other.people.row(id)) })
    and (every id: Text { identical(one.drafts.row(id), other.drafts.row(id)) })
    and (every key: (Text, Text) { identical(one.readers.row(key), other.readers.row(key)) })
}

// What a mutation saves could give a secret away later, so that's compared too.
spec fn look_alike(one: State, other: State, user_id: Text) -> Bool {
  have_same_open_rows(one, other) and every key: ReportKey {
    key.1 != user_id or identical(one.reports.row(key), other.reports.row(key))
  }
}

inline fn mutation_hides<T, E>(
  edit db: State,
  edit tx: Tx,
  secret: Secret,
  send: fn(edit State, edit Tx) -> T fails E,
) -> ProofOnly<Bool> {
  user_id = copy tx.user_id
  var other = with_changed(copy db, user_id, secret), other_tx = copy tx
  first = outcome(() => send(edit db, edit tx))

  // allow(lost-edit): This run is only for comparing.
  second = outcome(() => send(edit other, edit other_tx))
  proof_only(identical(first, second) and look_alike(db, other, user_id))
}

pub fn joining_hides(edit db: State, edit tx: Tx, secret: Secret, code: Text) -> ProofOnly<Bool>
    fails nothing {
  claim result

  mutation_hides(
    edit db,
    edit tx,
    secret,
    (saved, change) => joining.join(edit saved, edit change, code),
  )
}

pub fn reporting_hides(
  edit db: State,
  edit tx: Tx,
  secret: Secret,
  draft_id: Text,
  chapter: ChapterId,
  guess: Guess,
) -> ProofOnly<Bool> fails nothing {
  claim result

  mutation_hides(
    edit db,
    edit tx,
    secret,
    (saved, change) => reading.report(edit saved, edit change, draft_id, chapter, guess),
  )
}

pub fn accepting_hides(
  edit db: State,
  edit tx: Tx,
  secret: Secret,
  first_id: Text,
) -> ProofOnly<Bool> fails nothing {
  claim result

  mutation_hides(
    edit db,
    edit tx,
    secret,
    (saved, change) => authors.accept(edit saved, edit change, first_id),
  )
}

pub fn declining_hides(
  edit db: State,
  edit tx: Tx,
  secret: Secret,
  first_id: Text,
) -> ProofOnly<Bool> fails nothing {
  claim result

  mutation_hides(
    edit db,
    edit tx,
    secret,
    (saved, change) => authors.decline(edit saved, edit change, first_id),
  )
}

// ## The authors' calls

// These read the secrets, and may be refused because of one. But what one saves mustn't depend on
// them, or it could copy the culprit into a draft, from which readers would be sent it.
inline fn saves_no_secret(
  edit db: State,
  edit tx: Tx,
  user: User,
  secret: Secret,
  draft_id: Text,
  call: AuthorsCall,
) -> ProofOnly<Bool> {
  var other = with_changed(copy db, tx.user_id, secret), other_tx = copy tx
  outsiders.send(edit db, edit tx, user, draft_id, call) catch _ { return proof_only(true) }

  // allow(lost-edit): This run is only for comparing.
  outsiders.send(edit other, edit other_tx, user, draft_id, call) catch _ {
    return proof_only(true)
  }

  proof_only(have_same_open_rows(db, other))
}

// The next two cover every call between them. One proof of all of them takes a long search.
fn adds_or_erases_drafts(call: AuthorsCall) -> Bool {
  call is :start_next_draft | :discard_draft | :delete
}

pub fn authors_save_no_secret(
  edit db: State,
  edit tx: Tx,
  user: User,
  secret: Secret,
  draft_id: Text,
  call: AuthorsCall,
) -> ProofOnly<Bool> fails nothing {
  claim result

  if adds_or_erases_drafts(call) { return proof_only(true) }
  saves_no_secret(edit db, edit tx, user, secret, draft_id, call)
}

pub fn drafts_come_and_go_with_no_secret(
  edit db: State,
  edit tx: Tx,
  user: User,
  secret: Secret,
  draft_id: Text,
  call: AuthorsCall,
) -> ProofOnly<Bool> fails nothing {
  claim result

  if not adds_or_erases_drafts(call) { return proof_only(true) }
  saves_no_secret(edit db, edit tx, user, secret, draft_id, call)
}
