// Who a book's authors are, and what only they may do.
part of rules

pub inline fn guard_authors(before: State, after: State, edit tx: Tx) {
  own_drafts = tx.keeps_rule(
    "only its authors change a book or its drafts",
    only_authors_change_drafts(before, after, tx.user_id),
  )
  proved require own_drafts

  own_solutions = tx.keeps_rule(
    "only its authors change a draft's solution",
    only_authors_change_solutions(before, after, tx.user_id),
  )
  proved require own_solutions

  founder_deletes = tx.keeps_rule(
    "only the author who started a book deletes it",
    only_founder_deletes(before, after, tx.user_id),
  )
  proved require founder_deletes

  authors_stay = tx.keeps_rule(
    "a second author joins only by accepting an invitation, and neither is ever replaced",
    authors_are_invited_and_stay(before, after, tx.user_id),
  )
  proved require authors_stay

  few_books = tx.keeps_rule(
    "nobody becomes an author of too many books",
    authors_keep_to_their_limit(before, after),
  )
  proved require few_books
}

fn only_authors_change_drafts(before: State, after: State, user_id: Str) -> Bool {
  after.drafts.all_changes(before.drafts, (_, old_draft, new_draft) => match old_draft {
    some(draft) => is_author_of(before, draft, user_id)
      or (new_draft is some(answered) and answers_invitation(before, draft, answered, user_id))
    none => match new_draft?.place {
      some(:later(first_id, _)) => is_author(before, first_id, user_id)
      else => new_draft?.book()?.founder_id == user_id
    }
  })
}

fn answers_invitation(db: State, was: Draft, now: Draft, user_id: Str) -> Bool {
  (:first(book), :first(answered)) = (was.place, now.place) else return false
  is_invited(db, book, user_id)
    and now == Draft { ..was, place: :first(Book { ..book, coauthor: answered.coauthor }) }
    and answered.coauthor is not :invited(_)
}

fn only_authors_change_solutions(before: State, after: State, user_id: Str) -> Bool {
  after.solutions.all_changes(before.solutions, (draft_id, _, _) => {
    is_author(before, draft_id, user_id)
      or (not before.drafts.has(draft_id) and is_author(after, draft_id, user_id))
  })
}

fn only_founder_deletes(before: State, after: State, user_id: Str) -> Bool {
  after.drafts.all_changes(before.drafts, (_, old_draft, new_draft) => {
    book = old_draft?.book() else return true
    new_draft is not none or book.founder_id == user_id
  })
}

fn authors_are_invited_and_stay(before: State, after: State, user_id: Str) -> Bool {
  after.drafts.all_changes(before.drafts, (_, old_draft, new_draft) => {
    book = new_draft?.book() else return true
    previous = old_draft?.book() else return book.coauthor is not :joined(_)
    book.founder_id == previous.founder_id and match (previous.coauthor, book.coauthor) {
      (:joined(_), _) => book.coauthor == previous.coauthor
      (_, :joined(id)) => id == user_id and is_invited(before, previous, user_id)
      else => true
    }
  })
}

fn is_invited(db: State, book: Book, person_id: Str) -> Bool {
  book.coauthor is :invited(email) and db.people.get(person_id)?.email == email
}

// Someone who had more books before there was a limit can still work on them.
fn authors_keep_to_their_limit(before: State, after: State) -> Bool {
  after.drafts.all_changes(before.drafts, (_, old_draft, new_draft) => {
    book = new_draft?.book() else return true
    previous = old_draft?.book() else return is_within_limit(after, book.founder_id)
    :joined(id) = book.coauthor else return true
    previous.coauthor == book.coauthor or is_within_limit(after, id)
  })
}

fn is_within_limit(db: State, author_id: Text) -> Bool {
  db.drafts.count_by(it => it.author, author_id) <= max_books_per_author
}
