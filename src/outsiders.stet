// Proof that whoever isn't one of a book's authors gets the same refusal from each of the authors'
// calls, whatever the book holds and whether or not it exists. Only proofs call these functions.
import calls { CallError, Edit, Seen }
import server/backend { Tx, User }
import ../share/solution { Ending, Plant, Trail }
import ../share/story { Chapter, ChapterId, Character, CharacterId, Profile }
import ../share/words { ChapterTitle, Title }
import ./authors
import ./books
import ./cast
import ./chapters
import ./drafts
import ./findings
import ./readers
import ./solutions
import ./state { State }

// Add a case for each new export that's just for authors.
pub type AuthorsCall =
  | list_authors
  | invite(Text)
  | withdraw
  | manuscript
  | rename(Edit<Title>)
  | delete
  | start_next_draft
  | discard_draft
  | add_character(Profile)
  | update_character(CharacterId, Edit<Profile>)
  | remove_character(Seen<Character>)
  | add_chapters(List<ChapterTitle>)
  | retitle(ChapterId, Edit<ChapterTitle>)
  | move(ChapterId, ChapterId?)
  | remove_chapter(Seen<Chapter>)
  | casefile
  | comparison
  | panel
  | set_open(Bool)
  | replace_code
  | set_removed(Text, Bool)
  | solution
  | set_ending(Edit<Ending>)
  | add_trail(Plant)
  | update_trail(Text, Edit<Plant>)
  | remove_trail(Seen<Trail>)

pub fn send(edit db: State, edit tx: Tx, user: User, draft_id: Text, call: AuthorsCall) {
  match call {
    :list_authors => _ = authors.list(user, db, draft_id)
    :invite(address) => authors.invite(edit db, edit tx, draft_id, address)
    :withdraw => authors.withdraw(edit db, edit tx, draft_id)
    :manuscript => _ = books.manuscript(user, db, draft_id)
    :rename(title) => _ = books.rename(edit db, edit tx, draft_id, title)
    :delete => books.delete(edit db, edit tx, draft_id)
    :start_next_draft => _ = drafts.start_next(edit db, edit tx, draft_id)
    :discard_draft => _ = drafts.discard(edit db, edit tx, draft_id)
    :add_character(profile) => cast.add(edit db, edit tx, draft_id, profile)
    :update_character(id, change) => _ = cast.update(edit db, edit tx, draft_id, id, change)
    :remove_character(seen) => cast.remove(edit db, edit tx, draft_id, seen)
    :add_chapters(titles) => chapters.add(edit db, edit tx, draft_id, titles)
    :retitle(id, title) => _ = chapters.retitle(edit db, edit tx, draft_id, id, title)
    :move(id, before) => chapters.move(edit db, edit tx, draft_id, id, before)
    :remove_chapter(seen) => chapters.remove(edit db, edit tx, draft_id, seen)
    :casefile => _ = findings.casefile(user, db, draft_id)
    :comparison => _ = findings.comparison(user, db, draft_id)
    :panel => _ = readers.panel(user, db, draft_id)
    :set_open(is_open) => readers.set_open(edit db, edit tx, draft_id, is_open)
    :replace_code => readers.replace_code(edit db, edit tx, draft_id)
    :set_removed(id, is_removed) => readers.set_removed(edit db, edit tx, draft_id, id, is_removed)
    :solution => _ = solutions.get(user, db, draft_id)
    :set_ending(change) => _ = solutions.set_ending(edit db, edit tx, draft_id, change)
    :add_trail(plant) => solutions.add_trail(edit db, edit tx, draft_id, plant)
    :update_trail(id, change) => _ = solutions.update_trail(edit db, edit tx, draft_id, id, change)
    :remove_trail(seen) => solutions.remove_trail(edit db, edit tx, draft_id, seen)
  }
}

pub fn are_turned_away(
  edit db: State,
  edit tx: Tx,
  user: User,
  draft_id: Text,
  call: AuthorsCall,
) -> ProofOnly<Bool> fails nothing {
  claim result

  // A call is made by one person, whom a query knows by `user` and a mutation by `tx`.
  if tx.user_id != user.id { return proof_only(true) }
  if db.drafts.get(draft_id) is some(draft)
      and db.book_of(draft) is some(book)
      and book.has_author(user.id) {
    return proof_only(true)
  }

  no_such_book = calls.not_found("That book isn't on your shelf.")
  send(edit db, edit tx, user, draft_id, call) catch refusal {
    return proof_only(refusal is CallError(reply) and identical(reply, no_such_book))
  }

  proof_only(false)
}
