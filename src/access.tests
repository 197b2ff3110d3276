import calls { Edit, Seen }
import server/access_test { Customer }
import server/request_search
import server/scenarios { anonymous, TestClient }
import server/two_worlds
import ./account { joined }
import ./fixture { address_of, listed_book, open_book, TestBook }
import ./main { play }
import ./chapters
import ./authors
import ./cast
import ./drafts
import ./findings
import ../share/solution { Ending, Plant, Trail }
import ../share/story { Profile }
import ./solutions
import ./joining
import ./readers
import ./books

// This fails if a user can see or change what's another's. It finds each export by itself.
test "each route keeps users apart" with scenarios {
  set_time_limit(5m)
  access_test.run(play, set_up_users, [
    :shared("/_calls/account/join"),
    :shared("/_calls/reset/*"),
    :shared_input("/_calls/joining/*", "code"),  // A code works for whoever has it.

    // That includes someone who was removed from another of the author's books. joining.tests has
    // the book that they were removed from.
    :outlives_removal("/_calls/joining/*"),
  ])
}

// The test above can't try a reader on calls that only work once, so this sends them all.
test "a reader or a stranger who sends an author's call is told that there's no such book"
    with scenarios {
  play(() => {
    book = open_book()
    book.lay_trail("Vicar", [2])
    outsider = if each(true, false) { book.read_by("bo", ["Vicar"]) } else { joined("mal") }
    (chapter, butler, trail) =
      (book.chapter(4), book.character("Butler"), book.solution().trails[0])
    replies = [
      outsider.post_call(Server.solutions.get(book.id)),
      outsider.post_call(Server.solutions.set_ending(book.id, Edit.of(Ending {}, Ending {}))),
      outsider.post_call(
        Server.solutions.update_trail(book.id, trail.id, Edit.of(trail.plant, trail.plant))
      ),
      outsider.post_call(Server.solutions.remove_trail(book.id, Seen.of(trail))),
      outsider.post_call(Server.chapters.retitle(book.id, chapter.id, Edit.of(chapter.title, ""))),
      outsider.post_call(Server.chapters.move(book.id, chapter.id, none)),
      outsider.post_call(Server.chapters.remove(book.id, Seen.of(chapter))),
      outsider.post_call(
        Server.cast.update(book.id, butler.id, Edit.of(butler.profile, butler.profile))
      ),
      outsider.post_call(Server.cast.remove(book.id, Seen.of(butler))),
      outsider.post_call(Server.findings.comparison(book.next_draft().id)),
      outsider.post_call(Server.drafts.start_next(book.id)),
      outsider.post_call(Server.drafts.discard(book.next_draft().id)),
    ]

    expect replies.all(reply => reply.status() == 404 and reply.contains("isn't on your shelf"))
    expect outsider.send(Server.authors.accept(book.id)) fails e and e.kind is :not_found
    expect outsider.send(Server.authors.decline(book.id)) fails e and e.kind is :not_found
  })
}

// Each of these plays a scene twice, changing only a secret, and fails if any route then sends a
// reader, someone who is only invited, or a visitor anything different.

test "only the authors can tell who the culprit is" with scenarios {
  set_time_limit(5m)
  two_worlds.run(play, worlds => {
    book = open_book()
    (finished, halfway) =
      (book.read_by("bo", ["Vicar", "Niece", "Niece", "Niece"]), book.read_by("cy", ["Vicar"]))
    invited = joined("di")
    book.author.send(Server.authors.invite(book.id, address_of("di")))
    (niece, vicar) = (book.marking_culprit("Niece"), book.marking_culprit("Vicar"))
    _ = worlds.secretly_either(
      owner: book.author,
      outsiders: [finished, copy halfway, invited, anonymous()],
      () => book.author.post_call(niece),
      () => book.author.post_call(vicar),
    )
    halfway.send(book.reporting(2, "Niece"))
  })
}

test "only the authors can tell that there's a false trail" with scenarios {
  set_time_limit(5m)
  two_worlds.run(play, worlds => {
    book = open_book()
    bo = book.read_by("bo", ["Vicar"])
    plant = Plant { suspect: book.character("Vicar").id, chapters: [book.chapter(2).id] }
    laying = Server.solutions.add_trail(book.id, plant)
    _ = worlds.secretly(
      owner: book.author,
      outsiders: [copy bo],
      () => book.author.post_call(laying),
    )
    bo.send(book.reporting(2, "Vicar"))
  })
}

test "a reader can't tell what another has guessed, or whether they've reported" with scenarios {
  set_time_limit(5m)
  two_worlds.run(play, worlds => {
    book = open_book()
    (bo, cy) = (book.read_by("bo", ["Vicar"]), book.read_by("cy", ["Butler"]))
    answer = book.reporting(2, "Niece", note: "Her alibi")
    _ = worlds.secretly(owner: bo, outsiders: [copy cy, anonymous()], () => bo.post_call(answer))
    cy.send(book.reporting(2, "Niece"))
  })
}

test "a reader of either draft can't tell who draft 2's culprit is, or who is returning"
    with scenarios {
  set_time_limit(5m)
  is_about_culprit = each(true, false)
  two_worlds.run(play, worlds => {
    first = open_book()
    second = first.open_next_draft()
    (bo, cy, di) =
      (first.read_by("bo", ["Vicar"]), second.read_by("cy", ["Niece"]), first.add_reader("di"))
    second.admit(di)
    (owner, secret) = if is_about_culprit {
      (copy first.author, first.author.new_call(second.marking_culprit("Niece")))
    } else {
      (copy di, di.new_call(first.reporting(1, "Niece")))
    }

    _ = worlds.secretly(owner: owner, outsiders: [copy bo, copy cy], () => secret.send())
    second.admit(bo)
    bo.send(second.reporting(1, "Niece"))
    cy.send(second.reporting(2, "Niece"))
  })
}

// A seed takes half a minute. For a longer search, use all 128 of `request_search.Seed`.
type SearchSeed = u8 where it < 8

// This sends generated requests as each kind of person, and fails if one breaks a rule or panics.
test "no request breaks a rule" (seed: SearchSeed) with scenarios {
  set_time_limit(5m)
  request_search.run(play, seed, set_up_users)
}

// This lists what a reader may use, so that a route that's added later has to refuse them too.
const only_for_authors = """
  /_calls/* except /_calls/account/* /_calls/reset/* /_calls/session /_calls/sign_out
  /_calls/joining/* /_calls/reading/* /_calls/books/start /_calls/books/written
  /_calls/authors/invitations
  """

// This is called for each of two users, on one server. If the test can't make an export work, it
// prints a line to add here.
fn set_up_users(name: Str) -> Customer {
  (book, signed_out) = (listed_book(name), joined("old-{name}"))
  expect signed_out.post("/_calls/sign_out", "").status() == 204
  (reader, leaver) = (book.add_reader("reader-{name}"), book.add_reader("left-{name}"))
  coauthor = bring_in_coauthor(book, name)
  revise(book)
  mark_solution(book, name)
  book.set_open(true)
  read_another_book(book.author, coauthor, name)
  reader.send(book.reporting(1, "Vicar", note: "A note by {name}"))
  redraft(book)
  removal = Server.readers.set_removed(book.id, book.reader_id("left-{name}"), true)
  Customer {
    people: [copy book.author, coauthor, copy reader],
    refused: [(signed_out, "/_calls/account/my_name"), (reader, only_for_authors)],
    leavers: [(leaver, book.author.new_call(removal))],
  }
}

// The test can't make up a call whose ids have to agree, so this shows it one of each.
fn revise(book: TestBook) {
  book.author.send(Server.chapters.add(book.id, ["Spare"]))
  book.author.send(Server.cast.add(book.id, Profile { name: "Spare" }))
  (chapter, spare) = (book.chapter(5), book.character("Spare"))
  _ = book.author.send(Server.chapters.retitle(book.id, chapter.id, Edit.of("Spare", "Epilogue")))
  book.author.send(Server.chapters.move(book.id, chapter.id, book.chapter(4).id))
  cook = Profile { name: "Cook", enters: book.chapter(2).id }
  _ = book.author.send(Server.cast.update(book.id, spare.id, Edit.of(spare.profile, cook)))
  book.author.send(Server.cast.remove(book.id, Seen.of(book.character("Cook"))))
  book.author.send(Server.chapters.remove(book.id, Seen.of(book.chapter(4))))
}

fn mark_solution(book: TestBook, name: Str) {
  book.mark_culprit("Niece", reveal_chapter: 4)
  book.lay_trail("Vicar", [1], clue: "The glove of {name}")
  book.lay_trail("Butler", [2])
  Trail { id, plant } = book.solution().trails[0]
  changed = Plant { ..plant, clue: "The hat of {name}" }
  _ = book.author.send(Server.solutions.update_trail(book.id, id, Edit.of(plant, changed)))
  book.author.send(Server.solutions.remove_trail(book.id, Seen.of(book.solution().trails[1])))
}

// The third draft is discarded, and the second is left.
fn redraft(book: TestBook) {
  _ = book.author.send(Server.drafts.discard(book.next_draft().next_draft().id))
}

// The first invitation is withdrawn, and the second is declined.
fn bring_in_coauthor(book: TestBook, name: Str) -> TestClient {
  (coauthor, inviting) =
    (joined("co-{name}"), Server.authors.invite(book.id, address_of("co-{name}")))
  book.author.send(inviting)
  book.author.send(Server.authors.withdraw(book.id))
  book.author.send(inviting)
  coauthor.send(Server.authors.decline(book.id))
  book.author.send(inviting)
  _ = coauthor.send(Server.authors.accept(book.id))

  // This one is left open, so that there's an invitation to list.
  sequel = coauthor.send(Server.books.start("A sequel by {name}"))
  coauthor.send(Server.authors.invite(sequel, address_of(name)))
  coauthor
}

// This gives the author something on their shelf of books to read.
fn read_another_book(author: TestClient, writer: TestClient, name: Str) {
  other = TestBook { id: writer.send(Server.books.start("A novella by {name}")), author: writer }
  _ = author.send(Server.joining.join(other.code()))
}
