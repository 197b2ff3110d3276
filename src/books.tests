import test_tabs { css, open_tab }
import server/scenarios { stored_rows }
import ./account { join_by_form, joined }
import ./authors
import ./fixture { address_of, listed_book, open_book }
import ./main { play }
import ./reading

test "a newcomer starts a book, which is on their shelf and nobody else's"
    with scenarios, test_tabs {
  play(() => {
    tab = open_tab("/")
    join_by_form(tab, "ann")
    tab.type("Title of your mystery", " ")
    tab.click("Start a book")
    expect tab.is_visible("Enter a title of up to 120 characters.")
    tab.type("Title of your mystery", "The Ninth Guest")
    tab.click("Start a book")
    tab.visit("/")
    expect tab.texts(css(".shelf h3")) == ["The Ninth Guest"]
    expect joined("bo").send(Server.books.written()).is_empty()
  })
}

test "the shelf shows how each book is getting on" with scenarios, test_tabs {
  play(() => {
    draft = open_book()
    _ = draft.add_coauthor("bo")
    (cy, di) = (draft.read_by("cy", ["Vicar"]), draft.read_by("di", ["", "", "", ""]))
    draft.read_by("ed", [])
    draft.set_removed("ed", true)
    expect draft.author.open_tab("/").texts(css(".writing p, .writing footer > *"))
      == ["by ann and bo", "2 readers", "Taking reports"]
    expect cy.open_tab("/").texts(css(".reading footer > *"))
      == ["1 of 4 chapters", "“The Will” is next"]
    expect di.open_tab("/").texts(css(".reading footer > *")) == ["4 of 4 chapters", "Finished"]
  })
}

test "an author has up to 100 books, and deleting one makes room for another" with scenarios {
  play(() => {
    (bo, draft) = (joined("bo"), listed_book())
    draft.author.send(Server.authors.invite(draft.id, address_of("bo")))
    for n in 1..=100 { _ = bo.send(Server.books.start("Case {n}")) }
    too_many = "You can be an author of up to 100 books. Delete one first."
    expect bo.send(Server.books.start("One more")) fails e and e.message == too_many
    expect bo.send(Server.authors.accept(draft.id)) fails e and e.message == too_many

    bo.send(Server.books.delete(bo.send(Server.books.written())[0].id))
    _ = bo.send(Server.authors.accept(draft.id))
    expect bo.send(Server.books.written()).size == 100
    expect bo.send(Server.books.start("One more")) fails e and e.message == too_many
  })
}

test "an author renames their book" with scenarios, test_tabs {
  play(() => {
    draft = open_book()
    tab = draft.author.open_tab("/books/{draft.id}/manuscript")
    tab.type("Book title", "Low Water")
    tab.click("Rename")
    expect tab.texts(css("h1")) == ["Low Water"]
  })
}

test "only the author who started a book deletes it, and other books are untouched"
    with scenarios, test_tabs {
  play(() => {
    (draft, other) = (open_book(), open_book(author_name: "zed"))
    (bo, cy) = (draft.add_coauthor("bo"), draft.read_by("cy", ["Vicar", "Niece"]))
    draft.mark_culprit("Niece")
    other.read_by("di", ["Butler"])
    expect not bo.open_tab("/books/{draft.id}/manuscript").is_visible("Delete this book")
    expect bo.send(Server.books.delete(draft.id)) fails e
      and e.message == "Only the author who started this book can delete it."

    tab = draft.author.open_tab("/books/{draft.id}/manuscript")
    tab.click("Delete this book")
    tab.click("Delete")
    expect tab.address() == "/" and tab.count(css(".shelf li")) == 0
    expect cy.send(Server.reading.shelf()).is_empty()
    expect stored_rows("reports").size == 1 and stored_rows("solutions").is_empty()
  })
}
