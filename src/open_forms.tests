// One author removes something that the other has chosen in a form. Whichever form that is, what it
// then shows has to be enough to finish it, with the rest of their choices kept.
import calls { Seen }
import test_tabs { BrowserTab, css }
import server/scenarios { wait }
import ../share/solution { Ending }
import ./cast
import ./chapters
import ./fixture { listed_book, TestDraft }
import ./main { play }

with scenarios, test_tabs

// These are the two that each form below is given.
type Removal = the_will | the_butler

fn TestDraft.remove(self, removal: Removal) {
  match removal {
    :the_will => @author.send(Server.chapters.remove(@id, Seen.of(@chapter(2))))
    :the_butler => @author.send(Server.cast.remove(@id, Seen.of(@character("Butler"))))
  }

  wait(2s)
}

test "a false trail, new or edited, is saved as its form shows it" (
  removal: Removal,
  is_new: Bool,
) {
  play(() => {
    draft = listed_book()
    if not is_new { draft.lay_trail("Niece", [4]) }
    tab = draft.open_solution()
    if not is_new { tab.click("Edit the trail to Niece") }
    form: Text = if is_new { "form:has(.chapter-picker)" } else { "dialog" }
    tab.type(css("{form} select"), "Butler")
    for number in [1, 2] { tab.click(css("{form} [aria-label='Chapter {number}']")) }
    tab.type(css("{form} [placeholder]"), "Mud")

    draft.remove(removal)
    if removal is :the_butler { tab.type(css("{form} select"), "Vicar") }
    ticked = tab.texts(css("{form} .choice:has(:checked)"))
    tab.click(if is_new { "Add false trail" } else { "Save" })
    expect draft.solution().trails.map(it => it.plant.clue) == ["Mud"]
    expect draft.solution().trails[0].plant.numbers(draft.story()).map(n => "{n}") == ticked
    expect ticked.size == 3 - Int(is_new) - Int(removal is :the_will)
  })
}

test "the ending can be saved once the choice that has gone is made again" (removal: Removal) {
  play(() => {
    draft = listed_book()
    tab = draft.open_solution()
    tab.type("The culprit", "Butler")
    tab.type("Revealed in", "Chapter 2: The Will")
    draft.remove(removal)
    match removal {
      :the_will => tab.type("Revealed in", "Chapter 2: Low Tide")
      :the_butler => tab.type("The culprit", "Niece")
    }

    tab.click("Save the solution")
    culprit = draft.character(if removal is :the_butler { "Niece" } else { "Butler" })
    expect draft.solution().ending
      == Ending { culprit: culprit.id, revealed_in: draft.chapter(2).id }
  })
}

test "a character can be added once their first appearance is chosen again" {
  play(() => {
    draft = listed_book()
    tab = draft.author.open_tab("/books/{draft.id}/manuscript")
    tab.type("New character", "Cook")
    tab.type("First appears", "Chapter 2: The Will")
    draft.remove(:the_will)
    tab.type("First appears", "Chapter 3: Unmasked")
    tab.click("Add character")
    expect draft.character("Cook").profile.enters == draft.chapter(3).id
  })
}
