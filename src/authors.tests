import tasks
import test_tabs { css }
import server/scenarios
import ./account { joined, joined_with }
import ./fixture { address_of, listed_book }
import ./main { play }
import ./solutions
import ./books
import ./joining

with scenarios

test "an invitation waits for whoever confirms its address, and shows nothing until it's accepted" {
  play(() => {
    draft = listed_book()
    draft.author.send(Server.authors.invite(draft.id, address_of("Bo")))
    (bo, stranger) = (joined("bo"), joined("mal"))
    expect stranger.send(Server.authors.invitations()).is_empty()
    expect stranger.send(Server.authors.accept(draft.id)) fails e and e.kind is :not_found
    expect bo.send(Server.solutions.get(draft.id)) fails e and e.kind is :not_found

    _ = bo.send(Server.authors.accept(draft.id))
    expect bo.send(Server.authors.list(draft.id)) == Authors { names: ["ann", "bo"], invited: none }
    expect bo.send(Server.books.written()).size == 1
  })
}

test "someone whose domain has an accent can be the second author" with test_tabs {
  play(() => {
    (draft, bo) = (listed_book(), joined_with("bo@müller.example"))
    tab = draft.author.open_tab("/books/{draft.id}/people")

    // This is what Chromium sends for that address.
    tab.type("Your co-author's email", "bo@xn--mller-kva.example")
    tab.click("Invite")
    _ = bo.send(Server.authors.accept(draft.id))
  })
}

// Each address has the number of the mailbox that its code is sent to. The last is a lookalike.
const mailboxes: List<(Text, Int)> = [
  ("kim@example.com", 1),
  ("Kim@EXAMPLE.com", 1),
  ("kim+books@example.com", 2),
  ("kim@müller.example", 3),
  ("KIM@MÜLLER.example", 3),
  ("kim@xn--mller-kva.example", 3),
  ("kim@muller.example", 4),
  ("kim@ex\u{430}mple.com", 5),
]

test "an invitation reaches an account exactly when both addresses are one mailbox" {
  play(() => {
    (address, mailbox) = mailboxes[each(0..mailboxes.size)]
    (draft, kim) = (listed_book(), joined_with(address))
    for (invited, invited_mailbox) in mailboxes {
      draft.author.send(Server.authors.invite(draft.id, invited))
      expect kim.send(Server.authors.invitations()).size == Int(invited_mailbox == mailbox)
    }
  })
}

test "only an email address can be invited" {
  play(() => {
    draft = listed_book()
    for typed in [
      "",
      "bo",
      "bo@",
      "bo@localhost",
      "Bo <bo@example.com>",
      "bo@{"a.".repeat(200)}com",
    ] {
      expect draft.author.send(Server.authors.invite(draft.id, typed)) fails e
        and e.field == "address"
    }
  })
}

test "an invitation that's withdrawn or replaced can't be accepted" {
  play(() => {
    (draft, bo) = (listed_book(), joined("bo"))
    draft.author.send(Server.authors.invite(draft.id, address_of("bo")))
    if each(true, false) {
      draft.author.send(Server.authors.withdraw(draft.id))
    } else {
      draft.author.send(Server.authors.invite(draft.id, address_of("cy")))
    }

    expect bo.send(Server.authors.accept(draft.id)) fails e
      and e.message == "That invitation is no longer open."
  })
}

test "a shelf has the invitations to the newest 200 books, and answering one shows the next" {
  play(() => {
    (draft, bo) = (listed_book(), joined("bo"))
    draft.author.send(Server.authors.invite(draft.id, address_of("bo")))
    for name in ["mal", "max"] {
      expect bo.send(Server.authors.invitations()).last()?.book_id == draft.id
      stranger = joined(name)
      for n in 1..=100 {
        spam = stranger.send(Server.books.start("Spam {n}"))
        stranger.send(Server.authors.invite(spam, address_of("bo")))
      }
    }

    shown = bo.send(Server.authors.invitations())
    expect shown.map(it => it.sender)
      == List<Text>.filled(100, "max") + List<Text>.filled(100, "mal")
    bo.send(Server.authors.decline(shown[0].book_id))
    expect bo.send(Server.authors.invitations()).last()?.book_id == draft.id
  })
}

test "a book has no third author, and nobody is both of its authors" {
  play(() => {
    draft = listed_book()
    expect draft.author.send(Server.authors.invite(draft.id, address_of("ANN"))) fails e
      and e.message == "That's your own address."
    bo = draft.add_coauthor("bo")
    expect bo.send(Server.authors.invite(draft.id, address_of("cy"))) fails e
      and e.message == "bo has already joined as the second author."
    expect draft.author.send(Server.authors.withdraw(draft.id)) fails e and e.kind is :invalid
  })
}

test "if an invitation is accepted just as its holder joins as a reader, they're only an author" {
  play(() => {
    (draft, bo) = (listed_book(), joined("bo"))
    draft.author.send(Server.authors.invite(draft.id, address_of("bo")))
    (accepting, joining_in) = (Server.authors.accept(draft.id), Server.joining.join(draft.code()))
    simulate(only: [], () => {
      (accepted, let_in) = tasks.all(() => bo.post_call(accepting), () => bo.post_call(joining_in))
      expect (accepted.status(), let_in.status()) == (200, 403)
    })
  })
}

test "one author's choice of culprit doesn't overwrite the other's unseen" with test_tabs {
  play(() => {
    draft = listed_book()
    tab = draft.add_coauthor("bo").open_tab("/books/{draft.id}/solution")
    tab.type("The culprit", "Vicar")
    draft.mark_culprit("Niece")
    tab.click("Save the solution")
    expect tab.has_text(css("body"), "while you were editing")
    expect draft.solution().ending.culprit == draft.character("Niece").id
  })
}

test "an author invites a co-author, and withdraws the invitation" with test_tabs {
  play(() => {
    draft = listed_book()
    tab = draft.author.open_tab("/books/{draft.id}/people")
    tab.type("Your co-author's email", "Bo@example.com")
    tab.click("Invite")
    expect tab.texts(css(".authors strong")) == ["ann", "bo@example.com"]
    tab.click("Withdraw")
    expect tab.texts(css(".authors strong")) == ["ann"]
  })
}

test "someone who is invited accepts or declines on their shelf" with test_tabs {
  play(() => {
    draft = listed_book()
    draft.author.send(Server.authors.invite(draft.id, address_of("bo")))
    (tab, accepts) = (joined("bo").open_tab("/"), each(true, false))
    expect tab.is_visible("ann has invited you to be the second author of Death of ann.")
    tab.click(if accepts { "Accept" } else { "Decline" })
    expect tab.texts(css("h1")) == [if accepts { "Death of ann" } else { "Your shelf" }]
    expect draft.author.send(Server.authors.list(draft.id)).invited is none
  })
}
