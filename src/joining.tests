import test_tabs { css, open_tab }
import server/scenarios
import ../share/reader_code
import ./account { join_by_form, joined }
import ./fixture { address_of, listed_book }
import ./main { play }
import ./readers

with scenarios

test "a reader joins with the code as it's printed, and only once" {
  play(() => {
    (draft, bo) = (listed_book(), joined("bo"))
    printed = reader_code.shown(draft.code())
    expect bo.send(Server.joining.offer(printed)).title == "Death of ann"
    for _ in 0..2 { expect bo.send(Server.joining.join(printed)) == draft.id }
    expect draft.author.send(Server.readers.panel(draft.id)).readers.size == 1
  })
}

test "a code that has been replaced no longer works" {
  play(() => {
    (draft, bo) = (listed_book(), joined("bo"))
    old_code = draft.code()
    draft.author.send(Server.readers.replace_code(draft.id))
    expect bo.send(Server.joining.offer(old_code)) fails e and e.kind is :not_found
    expect bo.send(Server.joining.join(old_code)) fails e and e.message.starts_with("No book has")
  })
}

test "authors, invitees, removed readers and latecomers are told why they can't join" {
  play(() => {
    draft = listed_book()
    (invited, removed, late) = (joined("bo"), draft.add_reader("cy"), joined("di"))
    draft.author.send(Server.authors.invite(draft.id, address_of("bo")))
    draft.set_removed("cy", true)
    draft.set_open(false)
    refusals = [
      (copy draft.author, "You wrote this book"),
      (invited, "You're invited"),
      (removed, "The authors have taken you off"),
      (late, "This book's test reading has closed"),
    ]

    for (person, reason) in refusals {
      expect person.send(Server.joining.offer(draft.code())) fails e
        and e.message.starts_with(reason)
      expect person.send(Server.joining.join(draft.code())) fails e
        and e.message.starts_with(reason)
    }
  })
}

test "a reader can't become an author, even if they're invited" {
  play(() => {
    draft = listed_book()
    bo = draft.add_reader("bo")
    draft.set_removed("bo", each(false, true))
    draft.author.send(Server.authors.invite(draft.id, address_of("bo")))
    expect bo.send(Server.authors.accept(draft.id)) fails e
      and e.message == "You're one of this book's test readers, so you can't see its solution."
  })
}

// ## Through the page

test "a newcomer follows the link, makes an account and joins" with test_tabs {
  play(() => {
    draft = listed_book()
    tab = open_tab("/join/{reader_code.shown(draft.code())}")
    join_by_form(tab, "bo")
    tab.click("Join as a test reader")
    expect tab.address() == "/read/{draft.id}"
  })
}

test "a reader mistypes the code from their slip, and then gets it right" with test_tabs {
  play(() => {
    draft = listed_book()
    tab = joined("bo").open_tab("/")
    tab.type("Book code", "1234")
    tab.click("Find the book")
    expect tab.has_text(css("main"), "No book has that code.")
    tab.type("Book code", reader_code.shown(draft.code()))
    tab.click("Find the book")
    expect tab.texts(css("h1")) == ["Death of ann"]
  })
}
