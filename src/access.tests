import calls { Edit, Seen }
import server/access_test { Customer }
import server/request_search
import server/scenarios { anonymous, TestClient }
import server/two_worlds
import ./account { joined }
import ./fixture { address_of, listed_book, open_book, TestDraft }
import ./main { play }
import ./chapters
import ./authors
import ./cast
import ./drafts
import ./findings
import ../share/solution { Ending, Plant, Trail }
import ../share/story { Profile }
import ./solutions
import ./joining
import ./readers
import ./books

// This fails if a user can see or change what's another's. It finds each export by itself.
test "each route keeps users apart" with scenarios {
  set_time_limit(5m)
  access_test.run(play, set_up_users, [
    :shared("/_calls/account/join"),
    :shared("/_calls/reset/*"),
    :shared_input("/_calls/joining/*", "code"),  // A code works for whoever has it.

    // That includes someone who was removed from another of the author's books. joining.tests has
    // the book that they were removed from.
    :outlives_removal("/_calls/joining/*"),
  ])
}

// The test above can't try a reader on calls that only work once, so this sends them all.
test "a reader or a stranger who sends an author's call is told that there's no such book"
    with scenarios {
  play(() => {
    draft = open_book()
    draft.lay_trail("Vicar", [2])
    outsider = if each(true, false) { draft.read_by("bo", ["Vicar"]) } else { joined("mal") }
    (chapter, butler, trail) =
      (draft.chapter(4), draft.character("Butler"), draft.solution().trails[0])
    replies = [
      outsider.post_call(Server.solutions.get(draft.id)),
      outsider.post_call(Server.solutions.set_ending(draft.id, Edit.of(Ending {}, Ending {}))),
      outsider.post_call(
        Server.solutions.update_trail(draft.id, trail.id, Edit.of(trail.plant, trail.plant))
      ),
      outsider.post_call(Server.solutions.remove_trail(draft.id, Seen.of(trail))),
      outsider.post_call(Server.chapters.retitle(draft.id, chapter.id, Edit.of(chapter.title, ""))),
      outsider.post_call(Server.chapters.move(draft.id, chapter.id, none)),
      outsider.post_call(Server.chapters.remove(draft.id, Seen.of(chapter))),
      outsider.post_call(
        Server.cast.update(draft.id, butler.id, Edit.of(butler.profile, butler.profile))
      ),
      outsider.post_call(Server.cast.remove(draft.id, Seen.of(butler))),
      outsider.post_call(Server.findings.comparison(draft.next_draft().id)),
      outsider.post_call(Server.drafts.start_next(draft.id)),
      outsider.post_call(Server.drafts.discard(draft.next_draft().id)),
    ]

    expect replies.all(reply => reply.status() == 404 and reply.contains("isn't on your shelf"))
    expect outsider.send(Server.authors.accept(draft.id)) fails e and e.kind is :not_found
    expect outsider.send(Server.authors.decline(draft.id)) fails e and e.kind is :not_found
  })
}

// Each of these plays a scene twice, changing only a secret, and fails if any route then sends a
// reader, someone who is only invited, or a visitor anything different.

test "only the authors can tell who the culprit is" with scenarios {
  set_time_limit(5m)
  two_worlds.run(play, worlds => {
    draft = open_book()
    (finished, halfway) =
      (draft.read_by("bo", ["Vicar", "Niece", "Niece", "Niece"]), draft.read_by("cy", ["Vicar"]))
    invited = joined("di")
    draft.author.send(Server.authors.invite(draft.id, address_of("di")))
    (niece, vicar) = (draft.marking_culprit("Niece"), draft.marking_culprit("Vicar"))
    _ = worlds.secretly_either(
      owner: draft.author,
      outsiders: [finished, copy halfway, invited, anonymous()],
      () => draft.author.post_call(niece),
      () => draft.author.post_call(vicar),
    )
    halfway.send(draft.reporting(2, "Niece"))
  })
}

test "only the authors can tell that there's a false trail" with scenarios {
  set_time_limit(5m)
  two_worlds.run(play, worlds => {
    draft = open_book()
    bo = draft.read_by("bo", ["Vicar"])
    plant = Plant { suspect: draft.character("Vicar").id, chapters: [draft.chapter(2).id] }
    laying = Server.solutions.add_trail(draft.id, plant)
    _ = worlds.secretly(
      owner: draft.author,
      outsiders: [copy bo],
      () => draft.author.post_call(laying),
    )
    bo.send(draft.reporting(2, "Vicar"))
  })
}

test "a reader can't tell what another has guessed, or whether they've reported" with scenarios {
  set_time_limit(5m)
  two_worlds.run(play, worlds => {
    draft = open_book()
    (bo, cy) = (draft.read_by("bo", ["Vicar"]), draft.read_by("cy", ["Butler"]))
    answer = draft.reporting(2, "Niece", note: "Her alibi")
    _ = worlds.secretly(owner: bo, outsiders: [copy cy, anonymous()], () => bo.post_call(answer))
    cy.send(draft.reporting(2, "Niece"))
  })
}

test "a reader of either draft can't tell who draft 2's culprit is, or who is returning"
    with scenarios {
  set_time_limit(5m)
  is_about_culprit = each(true, false)
  two_worlds.run(play, worlds => {
    first = open_book()
    second = first.open_next_draft()
    (bo, cy, di) =
      (first.read_by("bo", ["Vicar"]), second.read_by("cy", ["Niece"]), first.add_reader("di"))
    second.admit(di)
    (owner, secret) = if is_about_culprit {
      (copy first.author, first.author.new_call(second.marking_culprit("Niece")))
    } else {
      (copy di, di.new_call(first.reporting(1, "Niece")))
    }

    _ = worlds.secretly(owner: owner, outsiders: [copy bo, copy cy], () => secret.send())
    second.admit(bo)
    bo.send(second.reporting(1, "Niece"))
    cy.send(second.reporting(2, "Niece"))
  })
}

// A seed takes half a minute. For a longer search, use all 128 of `request_search.Seed`.
type SearchSeed = u8 where it < 8

// This sends generated requests as each kind of person, and fails if one breaks a rule or panics.
test "no request breaks a rule" (seed: SearchSeed) with scenarios {
  set_time_limit(5m)
  request_search.run(play, seed, set_up_users)
}

// This lists what a reader may use, so that a route that's added later has to refuse them too.
const only_for_authors = """
  /_calls/* except /_calls/account/* /_calls/reset/* /_calls/session /_calls/sign_out
  /_calls/joining/* /_calls/reading/* /_calls/books/start /_calls/books/written
  /_calls/authors/invitations
  """

// This is called for each of two users, on one server. If the test can't make an export work, it
// prints a line to add here.
fn set_up_users(name: Str) -> Customer {
  (draft, signed_out) = (listed_book(name), joined("old-{name}"))
  expect signed_out.post("/_calls/sign_out", "").status() == 204
  (reader, leaver) = (draft.add_reader("reader-{name}"), draft.add_reader("left-{name}"))
  coauthor = bring_in_coauthor(draft, name)
  revise(draft)
  mark_solution(draft, name)
  draft.set_open(true)
  read_another_book(draft.author, coauthor, name)
  reader.send(draft.reporting(1, "Vicar", note: "A note by {name}"))
  redraft(draft)
  removal = Server.readers.set_removed(draft.id, draft.reader_id("left-{name}"), true)
  Customer {
    people: [copy draft.author, coauthor, copy reader],
    refused: [(signed_out, "/_calls/account/my_name"), (reader, only_for_authors)],
    leavers: [(leaver, draft.author.new_call(removal))],
  }
}

// The test can't make up a call whose ids have to agree, so this shows it one of each.
fn revise(draft: TestDraft) {
  draft.author.send(Server.chapters.add(draft.id, ["Spare"]))
  draft.author.send(Server.cast.add(draft.id, Profile { name: "Spare" }))
  (chapter, spare) = (draft.chapter(5), draft.character("Spare"))
  _ = draft.author.send(Server.chapters.retitle(draft.id, chapter.id, Edit.of("Spare", "Epilogue")))
  draft.author.send(Server.chapters.move(draft.id, chapter.id, draft.chapter(4).id))
  cook = Profile { name: "Cook", enters: draft.chapter(2).id }
  _ = draft.author.send(Server.cast.update(draft.id, spare.id, Edit.of(spare.profile, cook)))
  draft.author.send(Server.cast.remove(draft.id, Seen.of(draft.character("Cook"))))
  draft.author.send(Server.chapters.remove(draft.id, Seen.of(draft.chapter(4))))
}

fn mark_solution(draft: TestDraft, name: Str) {
  draft.mark_culprit("Niece", reveal_chapter: 4)
  draft.lay_trail("Vicar", [1], clue: "The glove of {name}")
  draft.lay_trail("Butler", [2])
  Trail { id, plant } = draft.solution().trails[0]
  changed = Plant { ..plant, clue: "The hat of {name}" }
  _ = draft.author.send(Server.solutions.update_trail(draft.id, id, Edit.of(plant, changed)))
  draft.author.send(Server.solutions.remove_trail(draft.id, Seen.of(draft.solution().trails[1])))
}

// The third draft is discarded, and the second is left.
fn redraft(draft: TestDraft) {
  _ = draft.author.send(Server.drafts.discard(draft.next_draft().next_draft().id))
}

// The first invitation is withdrawn, and the second is declined.
fn bring_in_coauthor(draft: TestDraft, name: Str) -> TestClient {
  (coauthor, inviting) =
    (joined("co-{name}"), Server.authors.invite(draft.id, address_of("co-{name}")))
  draft.author.send(inviting)
  draft.author.send(Server.authors.withdraw(draft.id))
  draft.author.send(inviting)
  coauthor.send(Server.authors.decline(draft.id))
  draft.author.send(inviting)
  _ = coauthor.send(Server.authors.accept(draft.id))

  // This one is left open, so that there's an invitation to list.
  sequel = coauthor.send(Server.books.start("A sequel by {name}"))
  coauthor.send(Server.authors.invite(sequel, address_of(name)))
  coauthor
}

// This gives the author something on their shelf of books to read.
fn read_another_book(author: TestClient, writer: TestClient, name: Str) {
  other = TestDraft { id: writer.send(Server.books.start("A novella by {name}")), author: writer }
  _ = author.send(Server.joining.join(other.code()))
}
