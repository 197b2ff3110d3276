import calls { Edit }
import tasks
import test_tabs { css }
import server/scenarios { becomes_true, stored_rows }
import ./account { joined }
import ./authors
import ./books
import ./findings
import ./fixture { address_of, listed_book, open_book, TestDraft }
import ./joining
import ./main { play }
import ./readers
import ./reading

with scenarios

test "the next draft is an exact copy, unopened, with its own code and no readers" {
  play(() => {
    first = open_book()
    first.mark_culprit("Niece", reveal_chapter: 3)
    first.lay_trail("Vicar", [1, 2], clue: "His boots")

    // This trail would now be refused, since it begins before he appears.
    first.set_entrance("Vicar", 2)
    bo = first.read_by("bo", ["Butler"])
    second = first.next_draft()
    expect second.story() == first.story() and second.solution() == first.solution()
    expect second.author.send(Server.books.manuscript(second.id)).stage is :preparing
    expect second.code() != first.code()
    expect second.author.send(Server.readers.panel(second.id)).readers.is_empty()

    // The first carries on, and its reports don't hold the second's chapters.
    bo.send(first.reporting(2, "Vicar"))
    expect second.author.send(Server.books.manuscript(second.id)).chapters_read == 0
  })
}

test "if both authors ask for the next draft at once, one results" {
  play(() => {
    draft = listed_book()
    (askers, asking) =
      ([draft.author, draft.add_coauthor("al")], Server.drafts.start_next(draft.id))
    simulate(only: [], () => {
      ids = tasks.map_index(2, i => askers[i].send(asking))
      expect ids[0] == ids[1] and ids[0] != draft.id and stored_rows("books").size == 2
    })
  })
}

test "a book has up to 10 drafts, and is on the shelf once, at the newest" {
  play(() => {
    first = open_book()
    var newest = copy first
    for _ in 2..=10 { newest = newest.next_draft() }
    expect newest.next_draft() fails e and e.message == "A book can have up to 10 drafts."
    expect first.next_draft().id == newest.id
    expect first.author.send(Server.books.written()).map(it => (it.id, it.stage))
      == [(newest.id, :preparing)]
  })
}

test "a book counts once toward an author's 100, however many drafts it has" {
  play(() => {
    draft = listed_book().next_draft()
    for n in 2..=100 { _ = draft.author.send(Server.books.start("Case {n}")) }
    expect draft.author.send(Server.books.start("One more")) fails e and e.kind is :invalid
    expect draft.next_draft().id != draft.id
  })
}

test "every draft has the book's title, authors and invitation" {
  play(() => {
    first = listed_book()
    (ann, al, drafts) = (first.author, joined("al"), [first, first.next_draft()])
    from = drafts[each(0, 1)]
    _ = ann.send(Server.books.rename(from.id, Edit.of("Death of ann", "Fog")))
    ann.send(Server.authors.invite(from.id, address_of("al")))
    for draft in drafts {
      expect ann.send(Server.books.manuscript(draft.id)).title == "Fog"
      expect ann.send(Server.authors.list(draft.id)).invited == address_of("al")
      expect al.send(Server.joining.join(draft.code())) fails e
        and e.message.starts_with("You're invited")
    }

    [invitation] = al.send(Server.authors.invitations()) else never
    expect al.send(Server.authors.accept(invitation.book_id)) == drafts[1].id
    for draft in drafts {
      expect al.send(Server.authors.list(draft.id)).names == ["ann", "al"]
      expect each(al, ann).send(Server.joining.join(draft.code())) fails e
        and e.message.starts_with("You wrote this book")
    }
  })
}

test "a reader of one draft is a stranger to the other, and can't become an author" {
  play(() => {
    first = listed_book()
    second = first.next_draft()
    (own, other) = each((first, second), (second, first))
    bo = own.add_reader("bo")
    expect bo.send(Server.reading.notebook(other.id)) fails e and e.kind is :not_found
    expect bo.send(Server.findings.casefile(other.id)) fails e and e.kind is :not_found

    own.set_removed("bo", each(false, true))
    other.author.send(Server.authors.invite(other.id, address_of("bo")))
    expect bo.send(Server.authors.accept(first.id)) fails e
      and e.message == "You're one of this book's test readers, so you can't see its solution."
    expect bo.send(Server.authors.accept(second.id)) fails e and e.kind is :not_found
  })
}

test "deleting a book, from any of its drafts, deletes them all and no other book's" {
  play(() => {
    (first, other) = (open_book(), listed_book(author_name: "zed").next_draft())
    first.mark_culprit("Niece")
    drafts = [first, first.next_draft()]
    drafts[1].set_open(true)
    first.read_by("bo", ["Vicar"])
    drafts[1].read_by("cy", ["Niece"])
    first.author.send(Server.books.delete(drafts[each(0, 1)].id))
    expect ["books", "solutions", "readers", "reports"].map(name => stored_rows(name).size)
      == [2, 1, 0, 0]
    expect other.titles().size == 4
  })
}

// ## Discarding

fn refusal_to_discard(draft: TestDraft) -> Text {
  _ = draft.author.send(Server.drafts.discard(draft.id)) catch refusal { return refusal.message }
  ""
}

test "only the newest draft can be discarded, unless it's the first or someone has joined it" {
  play(() => {
    first = listed_book()
    expect refusal_to_discard(first) == "Draft 1 can't be discarded."
    second = first.next_draft()
    third = second.next_draft()
    expect refusal_to_discard(second) == "Only the newest draft can be discarded."
    expect refusal_to_discard(third) == ""

    _ = second.add_reader("bo")
    second.set_removed("bo", each(false, true))
    expect refusal_to_discard(second) == "Someone has joined this draft, so it can't be discarded."
  })
}

test "a discarded draft leaves nothing, and its screens and code don't reach its successor" {
  play(() => {
    first = listed_book()
    first.mark_culprit("Niece")
    (al, discarded) = (first.add_coauthor("al"), first.next_draft())
    code = discarded.code()
    discarded.mark_culprit("Vicar")
    expect al.send(Server.drafts.discard(discarded.id)) == first.id
    expect stored_rows("books").size == 1 and stored_rows("solutions").size == 1

    again = first.next_draft()
    expect al.send(Server.books.manuscript(again.id)).draft_number == 2
    expect again.solution() == first.solution()
    expect refusal_to_discard(discarded) == "That book isn't on your shelf."
    expect joined("bo").send(Server.joining.join(code)) fails e and e.kind is :not_found
  })
}

test "if someone joins a draft just as it's discarded, only one of those happens" {
  play(() => {
    (draft, bo) = (listed_book().next_draft(), joined("bo"))
    (discarding, joining_in) = (Server.drafts.discard(draft.id), Server.joining.join(draft.code()))
    simulate(only: [], () => {
      (discarded, let_in) =
        tasks.all(() => draft.author.post_call(discarding), () => bo.post_call(joining_in))
      expect (discarded.status(), let_in.status()) is (200, 404) | (400, 200)
      expect bo.send(Server.reading.shelf()).size == Int(let_in.status() == 200)
    })
  })
}

// ## Through the page

const controls = ".drafts > button"

test "an author starts a draft, moves between the drafts, and discards the newest" with test_tabs {
  play(() => {
    first = open_book()
    tab = first.open_findings()
    expect tab.texts(css(controls)) == ["Draft 1 of 1", "Start the next draft"]
    tab.click("Start the next draft")
    expect tab.texts(css(controls))
      == ["Draft 2 of 2", "Start the next draft", "Discard this draft"]
    expect tab.is_visible("Being prepared")

    tab.click("Draft 2 of 2")
    tab.click("Draft 1")
    expect tab.address() == "/books/{first.id}" and tab.texts(css(controls)) == ["Draft 1 of 2"]
    expect tab.is_visible("Taking reports")

    tab.visit("/")
    expect tab.texts(css(".writing footer > *")) == ["Draft 2, 0 readers", "Being prepared"]
    tab.click("Death of ann")
    tab.click("Discard this draft")
    tab.click("Discard")
    expect tab.address() == "/books/{first.id}"
    expect tab.texts(css(controls)) == ["Draft 1 of 1", "Start the next draft"]
  })
}

test "a draft stops offering to be discarded once someone joins it" with test_tabs {
  play(() => {
    second = listed_book().next_draft()
    tab = second.open_findings()
    expect tab.is_visible("Discard this draft")
    _ = second.add_reader("bo")
    expect becomes_true(5s, () => not tab.is_visible("Discard this draft"))
  })
}

test "accepting an invitation opens the newest draft" with test_tabs {
  play(() => {
    first = listed_book()
    first.author.send(Server.authors.invite(first.id, address_of("al")))
    tab = joined("al").open_tab("/")
    second = first.next_draft()
    tab.click("Accept")
    expect tab.address() == "/books/{second.id}"
  })
}

test "from draft 2, readers see the draft's number beside the title" with test_tabs {
  play(() => {
    (first, bo) = (listed_book(), joined("bo"))
    titled: List<(TestDraft, Text)> = [
      (first, "Death of ann"),
      (first.next_draft(), "Death of ann (draft 2)"),
    ]
    tab = bo.open_tab("/")
    for (draft, title) in titled {
      expect draft.author.open_tab("/slips/{draft.id}").texts(css(".slip h2"))
        == List.filled(4, title)
      tab.visit("/join/{draft.code()}")
      expect tab.texts(css("h1")) == [title]
      tab.click("Join as a test reader")
      expect tab.address() == "/read/{draft.id}" and tab.texts(css("h1")) == [title]
    }

    tab.visit("/")
    expect tab.texts(css(".shelf h3")) == ["Death of ann (draft 2)", "Death of ann"]
  })
}
