import test_tabs { css }
import server/scenarios { wait }
import ../share/reader_code
import ./account { joined }
import ./books
import ./fixture { open_book }
import ./main { play }

with scenarios, test_tabs

test "an author sees how far each reader has got, and removes one and brings them back" {
  play(() => {
    draft = open_book()
    bo = draft.read_by("bo", ["Vicar"])
    wait(2h)
    bo.send(draft.reporting(2, ""))
    wait(3h)
    draft.read_by("cy", [])
    tab = draft.author.open_tab("/books/{draft.id}/people")
    expect tab.texts(css(".readers strong")) == ["bo", "cy"]
    expect tab.texts(css(".readers small"))
      == ["Reported on chapter 2, 3 hours ago", "No reports yet"]
    tab.click("Remove bo")
    tab.click("Remove")
    expect tab.texts(css(".readers small")) == ["Removed", "No reports yet"]
    tab.click("Bring back bo")
    expect tab.is_visible("Reported on chapter 2, 3 hours ago")
  })
}

test "the slips have the draft's latest code" {
  play(() => {
    draft = open_book()
    (old_code, tab) = (draft.code(), draft.author.open_tab("/books/{draft.id}/people"))
    tab.click("Replace code")
    tab.click("Replace")
    tab.click("Print slips")
    expect draft.code() != old_code
    expect tab.texts(css(".slip .reader-code")) == List.filled(4, reader_code.shown(draft.code()))
  })
}

test "a draft can't take reports until there's something to report on" {
  play(() => {
    ann = joined("ann")
    tab = ann.open_tab("/books/{ann.send(Server.books.start("Fog"))}/people")
    tab.click("Start taking reports")
    expect tab.has_text(css("body"), "List at least one chapter and two characters first.")
    expect tab.is_visible("Being prepared")
  })
}

test "an author stops taking reports, and starts again" {
  play(() => {
    draft = open_book()
    tab = draft.author.open_tab("/books/{draft.id}/people")
    tab.click("Stop taking reports")
    expect tab.is_visible("Closed")
    tab.click("Start taking reports")
    expect tab.is_visible("Taking reports")
  })
}

test "the link that an author copies leads to the draft" {
  play(() => {
    draft = open_book()
    tab = draft.author.open_tab("/books/{draft.id}/people")
    tab.click("Copy link")
    expect (tab.copied() else "").ends_with("/join/{reader_code.shown(draft.code())}")
  })
}
