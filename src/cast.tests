import test_tabs { css }
import server/scenarios
import ./fixture { listed_book, open_book }
import ./main { play }
import ./chapters

with scenarios

test "two characters can't share a name, however it's typed" {
  play(() => {
    book = listed_book()
    (ann, niece) = (book.author, book.character("Niece"))
    expect ann.send(Server.cast.add(book.id, Profile { name: " VICAR" })) fails e
      and e.message == "Another character has that name."
    as_vicar = Edit.of(niece.profile, Profile { name: "vicar" })
    expect ann.send(Server.cast.update(book.id, niece.id, as_vicar)) fails e and e.kind is :invalid

    described = Profile { name: "Niece", about: "She inherits." }
    _ = ann.send(Server.cast.update(book.id, niece.id, Edit.of(niece.profile, described)))
    expect book.character("Niece").profile == described
  })
}

test "a character can't first appear in a chapter that has gone" {
  play(() => {
    book = listed_book()
    last = book.chapter(4)
    book.author.send(Server.chapters.remove(book.id, Seen.of(last)))
    cook = Profile { name: "Cook", enters: last.id }
    expect book.author.send(Server.cast.add(book.id, cook)) fails e
      and e.message == "That chapter has been removed."
  })
}

test "an author removes a character" {
  play(() => {
    book = listed_book()
    book.author.send(Server.cast.remove(book.id, Seen.of(book.character("Butler"))))
    expect book.story().cast.map(character => character.profile.name)
      == ["Vicar", "Niece", "Stranger"]
  })
}

test "a character whom a reader has named can't be removed" {
  play(() => {
    book = open_book()
    book.read_by("bo", ["Butler", "Vicar"])
    expect book.author.send(Server.cast.remove(book.id, Seen.of(book.character("Butler")))) fails e
      and e.message == "A reader has named Butler, who now has to stay in the book."
    book.author.send(Server.cast.remove(book.id, Seen.of(book.character("Niece"))))
  })
}

// ## Through the page

test "an author adds a latecomer, edits them and removes them" with test_tabs {
  play(() => {
    book = listed_book()
    tab = book.author.open_tab("/books/{book.id}/manuscript")
    tab.type("New character", "Vicar")
    tab.click("Add character")
    expect tab.is_visible("Another character has that name.")
    tab.type("New character", "Cook")
    tab.type("First appears", "Chapter 2: The Will")
    tab.click("Add character")
    expect tab.texts(css(".cast .badge")) == ["From chapter 3", "From chapter 2"]

    tab.click("Edit Cook")
    tab.type("Name", "Mrs Pugh")
    tab.click("Save")
    tab.click("Remove Butler")
    tab.click("Remove")
    expect tab.texts(css(".cast strong")) == ["Vicar", "Niece", "Stranger", "Mrs Pugh"]
  })
}
