import server/scenarios
import ./fixture { listed_book }
import ./main { play }
import ./cast
import ./chapters

with scenarios

test "a false trail never points at the culprit, whichever is marked first" {
  play(() => {
    book = listed_book()
    book.mark_culprit("Niece")
    expect book.lay_trail("Niece", [1]) fails e
      and e.message == "Niece is the culprit, so that trail isn't false."
    book.lay_trail("Vicar", [1])
    expect book.mark_culprit("Vicar") fails e
      and e.message == "A false trail points at Vicar. Remove that first."
  })
}

test "a false trail needs chapters in which its suspect can be named" {
  play(() => {
    book = listed_book()
    expect book.lay_trail("Vicar", []) fails e and e.message == "Choose at least one chapter."
    expect book.lay_trail("Vicar", [1, 1]) fails e and e.message == "Choose each chapter only once."
    expect book.lay_trail("Stranger", [3, 2]) fails e
      and e.message == "Readers can't name Stranger before chapter 3."
    book.lay_trail("Stranger", [3])
  })
}

test "what the solution marks can't be removed from the book" {
  play(() => {
    book = listed_book()
    book.mark_culprit("Niece", reveal_chapter: 4)
    book.lay_trail("Vicar", [2])
    for name in ["Niece", "Vicar"] {
      expect book.author.send(Server.cast.remove(book.id, Seen.of(book.character(name)))) fails e
        and e.message == "{name} is marked in your solution. Change that first."
    }

    for number in [2, 4] {
      removing = Server.chapters.remove(book.id, Seen.of(book.chapter(number)))
      expect book.author.send(removing) fails e and e.message.contains("marked in your solution")
    }
  })
}

test "a character who has been removed can't be marked" {
  play(() => {
    book = listed_book()
    butler = book.character("Butler")
    book.author.send(Server.cast.remove(book.id, Seen.of(butler)))
    change = Edit.of(Ending {}, Ending { culprit: butler.id })
    expect book.author.send(Server.solutions.set_ending(book.id, change)) fails e
      and e.message == "That character has been removed."
  })
}
