import test_tabs { css }
import server/scenarios
import ../share/words { Name }
import ./fixture { listed_book, open_book }
import ./main { play }
import ./chapters
import ./findings
import ./reading
import ./solutions

with scenarios

test "two characters can't share a name, however it's typed" {
  play(() => {
    book = listed_book()
    (ann, niece) = (book.author, book.character("Niece"))
    expect ann.send(Server.cast.add(book.id, Profile { name: " VICAR" })) fails e
      and e.message == "Another character has that name."
    as_vicar = Edit.of(niece.profile, Profile { name: "vicar" })
    expect ann.send(Server.cast.update(book.id, niece.id, as_vicar)) fails e and e.kind is :invalid

    described = Profile { name: "Niece", about: "She inherits." }
    _ = ann.send(Server.cast.update(book.id, niece.id, Edit.of(niece.profile, described)))
    expect book.character("Niece").profile == described
  })
}

test "a name that only differs in its spaces is refused at its field, and so is “No one”" {
  play(() => {
    book = listed_book()
    (ann, butler) = (book.author, book.character("Butler"))
    ann.send(Server.cast.add(book.id, Profile { name: "Tom Reed" }))
    lookalikes: List<Name> = ["Tom  Reed", "tom\u{a0}reed", "No one", "no  ONE"]
    for name in lookalikes {
      expect ann.send(Server.cast.add(book.id, Profile { name })) fails e and e.field == "name"
      renaming = Server.cast.update(book.id, butler.id, Edit.of(butler.profile, Profile { name }))
      expect ann.send(renaming) fails e and e.field == "name"
    }

    ann.send(Server.cast.add(book.id, Profile { name: "TomReed" }))
    ann.send(Server.cast.add(book.id, Profile { name: "Nobody" }))
    expect book.story().cast.map(character => character.profile.name)
      == ["Vicar", "Butler", "Niece", "Stranger", "Tom Reed", "TomReed", "Nobody"]
  })
}

test "a character can't first appear in a chapter that has gone" {
  play(() => {
    book = listed_book()
    last = book.chapter(4)
    book.author.send(Server.chapters.remove(book.id, Seen.of(last)))
    cook = Profile { name: "Cook", enters: last.id }
    expect book.author.send(Server.cast.add(book.id, cook)) fails e
      and e.message == "That chapter has been removed."
  })
}

test "a book has up to 100 characters" {
  play(() => {
    book = listed_book()
    for n in 5..=100 {
      book.author.send(Server.cast.add(book.id, Profile { name: "Guest {n}" }))
    }

    expect book.author.send(Server.cast.add(book.id, Profile { name: "Gatecrasher" })) fails e
      and e.message == "A book can have up to 100 characters."
  })
}

test "an author removes a character" {
  play(() => {
    book = listed_book()
    book.author.send(Server.cast.remove(book.id, Seen.of(book.character("Butler"))))
    expect book.story().cast.map(character => character.profile.name)
      == ["Vicar", "Niece", "Stranger"]
  })
}

test "a character whom a reader has named can't be removed" {
  play(() => {
    book = open_book()
    book.read_by("bo", ["Butler", "Vicar"])
    expect book.author.send(Server.cast.remove(book.id, Seen.of(book.character("Butler")))) fails e
      and e.message == "A reader has named Butler, who now has to stay in the book."
    book.author.send(Server.cast.remove(book.id, Seen.of(book.character("Niece"))))
  })
}

test "a first appearance can be corrected, and only later reports and trails are held to it" {
  play(() => {
    book = open_book()
    book.lay_trail("Vicar", [1])
    (bo, vicar, trail) =
      (book.read_by("bo", ["Vicar"]), book.character("Vicar"), book.solution().trails[0])
    late = Profile { name: "Vicar", about: "Back from the dead", enters: book.chapter(4).id }
    _ = book.author.send(Server.cast.update(book.id, vicar.id, Edit.of(vicar.profile, late)))

    file = book.author.send(Server.findings.casefile(book.id))
    expect file.readings[0].named() == [vicar.id] and file.solution.trails == [trail]
    expect bo.send(Server.reading.notebook(book.id)).entries[0].suspect_name == "Vicar"

    // Bo may stay with the vicar, but isn't sent the description, and can't come back to him early.
    expect not bo.post_call(Server.reading.notebook(book.id)).contains("Back from the dead")
    bo.send(book.reporting(2, "Butler"))
    expect bo.send(book.reporting(3, "Vicar")) fails e
      and e.message == "That character isn't among this chapter's suspects."
    saving = Server.solutions.update_trail(book.id, trail.id, Edit.of(trail.plant, trail.plant))
    expect book.author.send(saving) fails e
      and e.message == "Readers can't name Vicar before chapter 4."

    // The old trail doesn't stand in the way of other changes to the solution.
    book.mark_culprit("Niece")
    book.lay_trail("Butler", [2])
  })
}

// ## Through the page

test "the findings still count a report and a trail from before a corrected first appearance"
    with test_tabs {
  play(() => {
    book = open_book()
    book.lay_trail("Stranger", [3])
    book.read_by("bo", ["", "", "Stranger"])
    book.set_entrance("Stranger", 4)
    tab = book.author.open_tab("/books/{book.id}")
    expect tab.texts(css(".camp h4, .trail .score"))
      == ["Stranger 1 of 1", "Won over 1 of 1 reader"]
  })
}

test "an author adds a latecomer, edits them and removes them" with test_tabs {
  play(() => {
    book = listed_book()
    tab = book.author.open_tab("/books/{book.id}/manuscript")
    tab.type("New character", "Vicar")
    tab.click("Add character")
    expect tab.is_visible("Another character has that name.")
    tab.type("New character", "Cook")
    tab.type("First appears", "Chapter 2: The Will")
    tab.click("Add character")
    expect tab.texts(css(".cast .badge")) == ["From chapter 3", "From chapter 2"]

    tab.click("Edit Cook")
    tab.type("Name", "Mrs Pugh")
    tab.click("Save")
    tab.click("Remove Butler")
    tab.click("Remove")
    expect tab.texts(css(".cast strong")) == ["Vicar", "Niece", "Stranger", "Mrs Pugh"]
  })
}
