import tasks
import test_tabs { css }
import server/scenarios
import ./account { joined }
import ./fixture { listed_book, open_book }
import ./main { play }
import ./books

with scenarios

test "an author retitles, moves and removes chapters" {
  play(() => {
    draft = listed_book()
    (ann, arrival, will) = (draft.author, draft.chapter(1), draft.chapter(2))
    _ = ann.send(Server.chapters.retitle(draft.id, arrival.id, Edit.of("Arrival", "Fog")))
    ann.send(Server.chapters.move(draft.id, arrival.id, draft.chapter(4).id))
    expect draft.titles() == ["The Will", "Low Tide", "Fog", "Unmasked"]
    ann.send(Server.chapters.move(draft.id, will.id, none))
    expect draft.titles() == ["Low Tide", "Fog", "Unmasked", "The Will"]
    ann.send(Server.chapters.remove(draft.id, Seen.of(will)))
    expect draft.titles() == ["Low Tide", "Fog", "Unmasked"]

    // These come from a screen that's out of date.
    expect ann.send(Server.chapters.move(draft.id, arrival.id, will.id)) fails e
      and e.message == "That chapter has been removed."
    expect ann.send(Server.chapters.remove(draft.id, Seen.of(arrival))) fails e
      and e.code == "changed_elsewhere"
    expect draft.titles() == ["Low Tide", "Fog", "Unmasked"]
  })
}

test "a chapter in which someone first appears can't be removed" {
  play(() => {
    draft = listed_book()
    expect draft.author.send(Server.chapters.remove(draft.id, Seen.of(draft.chapter(3)))) fails e
      and e.message == "Stranger first appears in this chapter. Change that first."
  })
}

test "a draft has up to 200 chapters" {
  play(() => {
    draft = listed_book()
    draft.author.send(Server.chapters.add(draft.id, List.filled(196, "")))
    expect draft.author.send(Server.chapters.add(draft.id, [""])) fails e
      and e.message == "A book can have up to 200 chapters."
  })
}

test "a chapter that has a report keeps its place, even if that reader is removed" with test_tabs {
  play(() => {
    draft = open_book()
    draft.read_by("bo", ["", ""])
    draft.set_removed("bo", each(false, true))
    (ann, will, tide) = (draft.author, draft.chapter(2), draft.chapter(3))
    for shift in [
      Server.chapters.move(draft.id, will.id, none),
      Server.chapters.move(draft.id, tide.id, will.id),
      Server.chapters.remove(draft.id, Seen.of(will)),
    ] {
      expect ann.send(shift) fails e
        and e.message == "A reader has reported on chapter 2, so it has to stay where it is."
    }

    ann.send(Server.chapters.move(draft.id, tide.id, none))
    tab = ann.open_tab("/books/{draft.id}/manuscript")
    expect tab.texts(css(".chapter p")) == ["Arrival", "The Will", "Unmasked", "Low Tide"]
    expect tab.is_disabled("Remove chapter 2") and not tab.is_disabled("Remove chapter 3")
  })
}

test "if a chapter is moved just as it's reported on, one of the two is refused" {
  play(() => {
    draft = open_book()
    (bo, answer) = (draft.add_reader("bo"), draft.reporting(1, "Vicar"))
    moving = Server.chapters.move(draft.id, draft.chapter(1).id, none)
    simulate(only: [], () => {
      (reported, moved) =
        tasks.all(() => bo.post_call(answer), () => draft.author.post_call(moving))
      expect [reported.status(), moved.status()].sorted() == [200, 400]
    })
  })
}

// ## Through the page

test "an author is told why some chapters are locked, with no need for a pointer" with test_tabs {
  play(() => {
    (draft, why) = (open_book(), "A chapter that has reports keeps its place.")
    tab = draft.author.open_tab("/books/{draft.id}/manuscript")
    expect not tab.is_visible(why)
    draft.read_by("bo", [""])
    tab.reload()
    expect tab.is_visible(why)
  })
}

test "an author pastes titles, adds numbered chapters, and puts them right" with test_tabs {
  play(() => {
    ann = joined("ann")
    tab = ann.open_tab("/books/{ann.send(Server.books.start("Fog"))}/manuscript")
    tab.type("New chapters", "Arrival\n\n  The Wil \n{"x".repeat(121)}")
    tab.click("Add chapters")
    expect tab.is_visible("Keep each title to 120 characters.")
    tab.type("New chapters", "Arrival\n\n  The Wil \n")
    tab.click("Add chapters")
    tab.click("Mine only have numbers")
    tab.type("How many chapters to add", "2")
    tab.click("Add chapters")
    expect tab.texts(css(".chapter p")) == ["Arrival", "The Wil", "Chapter 3", "Chapter 4"]

    tab.click("Retitle chapter 2")
    tab.type("Chapter title", "The Will")
    tab.click("Save")
    tab.click("Remove chapter 3")
    tab.click("Remove")
    for key in ["space", "down", "space"] { tab.press_in("Move Chapter 1: Arrival", key) }
    tab.reload()
    expect tab.texts(css(".chapter p")) == ["The Will", "Arrival", "Chapter 3"]
  })
}
