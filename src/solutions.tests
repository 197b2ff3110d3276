import test_tabs { css }
import server/scenarios { wait }
import ./fixture { listed_book }
import ./main { play }
import ./cast
import ./chapters

with scenarios

test "a false trail never points at the culprit, whichever is marked first" {
  play(() => {
    draft = listed_book()
    draft.mark_culprit("Niece")
    expect draft.lay_trail("Niece", [1]) fails e
      and e.message == "Niece is the culprit, so that trail isn't false."
    draft.lay_trail("Vicar", [1])
    expect draft.mark_culprit("Vicar") fails e
      and e.message == "A false trail points at Vicar. Remove that first."
  })
}

test "a false trail needs chapters in which its suspect can be named" {
  play(() => {
    draft = listed_book()
    expect draft.lay_trail("Vicar", []) fails e and e.message == "Choose at least one chapter."
    expect draft.lay_trail("Vicar", [1, 1]) fails e
      and e.message == "Choose each chapter only once."
    expect draft.lay_trail("Stranger", [3, 2]) fails e
      and e.message == "Readers can't name Stranger before chapter 3."
    draft.lay_trail("Stranger", [3])
  })
}

test "a draft has up to 100 false trails" {
  play(() => {
    draft = listed_book()
    for _ in 0..100 { draft.lay_trail("Vicar", [1]) }
    expect draft.lay_trail("Butler", [2]) fails e
      and e.message == "A book can have up to 100 false trails."
  })
}

test "moving a chapter can leave a false trail before its suspect appears, and the trail stays" {
  play(() => {
    draft = listed_book()
    draft.lay_trail("Stranger", [4])
    draft.author.send(Server.chapters.move(draft.id, draft.chapter(3).id, none))
    expect draft.solution().trails[0].plant.numbers(draft.story()) == [3]
    expect draft.story().first_appearance(draft.character("Stranger")) == 4
  })
}

test "what the solution marks can't be removed from the draft" {
  play(() => {
    draft = listed_book()
    draft.mark_culprit("Niece", reveal_chapter: 4)
    draft.lay_trail("Vicar", [2])
    for name in ["Niece", "Vicar"] {
      expect draft.author.send(Server.cast.remove(draft.id, Seen.of(draft.character(name)))) fails e
        and e.message == "{name} is marked in your solution. Change that first."
    }

    for number in [2, 4] {
      removing = Server.chapters.remove(draft.id, Seen.of(draft.chapter(number)))
      expect draft.author.send(removing) fails e and e.message.contains("marked in your solution")
    }
  })
}

test "a character who has been removed can't be marked" {
  play(() => {
    draft = listed_book()
    butler = draft.character("Butler")
    draft.author.send(Server.cast.remove(draft.id, Seen.of(butler)))
    change = Edit.of(Ending {}, Ending { culprit: butler.id })
    expect draft.author.send(Server.solutions.set_ending(draft.id, change)) fails e
      and e.message == "That character has been removed."
  })
}

// ## Through the page

test "an author marks the culprit, and lays, changes and removes a false trail" with test_tabs {
  play(() => {
    draft = listed_book()
    tab = draft.open_solution()
    tab.type("The culprit", "Niece")
    tab.type("Revealed in", "Chapter 3: Low Tide")
    tab.click("Save the solution")
    expect draft.solution().ending
      == Ending { culprit: draft.character("Niece").id, revealed_in: draft.chapter(3).id }

    tab.type("Points at", "Vicar")
    tab.click("Add false trail")
    expect tab.has_text(css("body"), "Choose at least one chapter.")
    tab.click("Chapter 3")
    tab.click("Chapter 1")
    tab.click("Add false trail")
    expect tab.texts(css(".trails strong, .trails .badge")) == ["Vicar", "Chapters 1 and 3"]

    tab.click("Edit the trail to Vicar")
    tab.click(css("dialog [aria-label='Chapter 2']"))
    tab.click("Save")
    expect tab.texts(css(".trails .badge")) == ["Chapters 1–3"]
    tab.click("Remove the trail to Vicar")
    tab.click("Remove")
    expect draft.solution().trails.is_empty()
  })
}

test "a false trail can still be added after a chapter that was ticked for it is removed"
    with test_tabs {
  play(() => {
    draft = listed_book()
    tab = draft.open_solution()
    tab.type("Points at", "Vicar")
    tab.click("Chapter 1")
    tab.click("Chapter 2")
    draft.author.send(Server.chapters.remove(draft.id, Seen.of(draft.chapter(2))))
    wait(2s)
    tab.click("Add false trail")
    expect tab.texts(css(".trails strong, .trails .badge")) == ["Vicar", "Chapter 1"]
  })
}
