import calls { Seen }
import random
import tasks
import test_tabs { BrowserTab, css }
import server/scenarios { becomes_true, kill, start, TestClient, wait }
import ./chapters
import ./fixture { book_with, listed_book, naming, open_book, six_chapter_book, TestDraft }
import ./main { play }

with scenarios

fn named_by(reader: TestClient, draft: TestDraft) -> List<Text> {
  reader.send(Server.reading.notebook(draft.id)).entries.map(entry => entry.suspect_name else "")
}

test "a reader reports in order, with no going back" {
  play(() => {
    draft = open_book()
    bo = draft.read_by("bo", ["", "Vicar"])
    expect bo.send(draft.reporting(4, "Niece")) fails e
      and e.message == "Report on the earlier chapters first."
    for number in 1..=2 {
      expect bo.send(draft.reporting(number, "Niece")) fails e
        and e.message == "You've already reported on chapter {number}, and there's no going back."
    }

    expect named_by(bo, draft) == ["", "Vicar"]
  })
}

test "a reader is sent nothing of later chapters, and can't name someone who is still to come" {
  play(() => {
    draft = open_book()
    bo = draft.read_by("bo", ["Vicar"])
    reply = bo.post_call(Server.reading.notebook(draft.id))
    expect reply.contains("The Will") and not reply.contains("Low Tide")
    expect reply.contains("Butler") and not reply.contains("Stranger")
    expect bo.send(draft.reporting(2, "Stranger")) fails e
      and e.message == "That character isn't among this chapter's suspects."

    bo.send(draft.reporting(2, "Vicar"))
    bo.send(draft.reporting(3, "Stranger"))
  })
}

type Seed = Int where 0 <= it < 24

test "a reader is offered their last suspect and those who have appeared, however the draft is edited" (
  seed: Seed,
) {
  play(() => {
    draft = open_book()
    names: List<Text> = ["Butler", "Niece", "Stranger", "Vicar"]
    draft.author.send(Server.chapters.add(draft.id, List.filled(4, "")))
    bo = draft.add_reader("bo")
    var rng = random.new(seed), last: Text = ""
    for number in 1..=8 {
      draft.set_entrance(names[rng.below(4)], 1 + rng.below(8))
      unread = draft.chapter(number + rng.below(9 - number))
      draft.author.send(Server.chapters.move(draft.id, unread.id, none))

      outline = draft.story()
      appeared = names.filter(name => outline.first_appearance(draft.character(name)) <= number)
      offered = bo.send(Server.reading.notebook(draft.id)).question?.suspects else []
      expect offered.map(it => it.name) == names.filter(it => it == last or appeared.has(it))

      // Whoever is offered is accepted, and nobody else.
      for name in names.filter(name => not offered.any(it => it.name == name)) {
        expect bo.send(draft.reporting(number, name)) fails e and e.kind is :invalid
      }

      last = offered.get(rng.below(offered.size + 1))?.name else ""
      bo.send(draft.reporting(number, last))
    }
  })
}

test "reports are only taken while the draft is open" {
  play(() => {
    draft = listed_book()
    bo = draft.add_reader("bo")
    if each(false, true) { draft.set_open(false) }
    expect bo.send(draft.reporting(1, "Vicar")) fails e
      and e.message == "The authors aren't taking reports just now."
    draft.set_open(true)
    bo.send(draft.reporting(1, "Vicar"))
  })
}

test "an author can't report, and a reader who is removed and brought back can't start over" {
  play(() => {
    draft = open_book()
    expect draft.author.send(draft.reporting(1, "Vicar")) fails e and e.kind is :not_found

    bo = draft.read_by("bo", ["Vicar"])
    draft.set_removed("bo", true)
    expect bo.send(draft.reporting(2, "Vicar")) fails e
      and e.message == "The authors have taken you off this book."
    expect bo.send(Server.reading.shelf()).is_empty()
    draft.set_removed("bo", false)
    expect named_by(bo, draft) == ["Vicar"]
  })
}

test "of three answers that are sent at once for one chapter, exactly one is kept" {
  play(() => {
    draft = open_book()
    (bo, names) = (draft.add_reader("bo"), ["Vicar", "Butler", "Niece"])
    answers = names.map(name => draft.reporting(1, name))
    simulate(only: [], () => {
      replies = tasks.map_index(3, i => bo.post_call(answers[i]))
      expect replies.count(reply => reply.status() == 200) == 1
      winner = replies.find_where(reply => reply.status() == 200) else never
      expect named_by(bo, draft) == [names[winner]]
    })
  })
}

test "a report is saved once through crashes and retries, and outlasts a restart" {
  play(() => {
    draft = open_book()
    bo = draft.add_reader("bo")
    (same_call, answer) = (bo.with_header("idempotency-key", "k1"), draft.reporting(1, "Vicar"))
    _ = simulate(() => same_call.post_call(answer))
    same_call.send(answer)
    kill()
    start([])
    expect named_by(bo, draft) == ["Vicar"]
  })
}

// ## Through the page

fn finish(tab: BrowserTab, title: Str) { tab.click("I've finished “{title}”") }

fn answer(tab: BrowserTab, choices: [Str]) {
  for choice in choices { tab.click(choice) }
  tab.click("Seal my report")
  tab.click("Seal it")
}

test "a reader goes through the book, and their notebook shows what they said" with test_tabs {
  play(() => {
    draft = open_book()
    tab = draft.open_reading(draft.add_reader("bo"))
    finish(tab, "Arrival")
    expect tab.texts(css(".suspects strong")) == ["Butler", "Niece", "Vicar", "No one"]
    answer(tab, ["No one"])
    finish(tab, "The Will")
    tab.type("What makes you think so? (optional)", "His boots")
    answer(tab, ["Vicar", "Fairly sure"])

    expect tab.is_visible("Now read “Low Tide”") and not tab.screen().contains("Stranger")
    finish(tab, "Low Tide")
    expect tab.texts(css(".report h2")) == ["Low Tide"]
      and tab.is_visible("2 of 4 chapters reported")
    expect tab.texts(css(".suspects strong")) == ["Butler", "Niece", "Stranger", "Vicar", "No one"]
    expect tab.texts(css(".suspects em")) == ["New in this chapter", "Your last suspect"]
    expect not tab.is_checked("Vicar") and tab.value("What makes you think so? (optional)") == ""
    answer(tab, ["Stranger", "A wild guess"])
    finish(tab, "Unmasked")
    answer(tab, ["Niece", "Certain"])

    expect tab.is_visible("You've reported on every chapter")
    expect tab.texts(css(".notebook strong")) == ["Niece", "Stranger", "Vicar", "No one"]
    expect tab.texts(css(".notebook small"))
      == ["Chapter 4: Unmasked", "Chapter 3: Low Tide", "Chapter 2: The Will", "Chapter 1: Arrival"]
    expect tab.texts(css(".notebook .sureness")) == ["Certain", "A wild guess", "Fairly sure"]
    expect tab.count(css(".notebook .filled")) == 5 + 1 + 3
    expect tab.texts(css(".notebook q")) == ["His boots"]
  })
}

test "a report needs a suspect and a sureness, and isn't sent until it's confirmed" with test_tabs {
  play(() => {
    draft = open_book()
    bo = draft.add_reader("bo")
    tab = draft.open_reading(bo)
    finish(tab, "Arrival")
    tab.click("Seal my report")
    expect tab.has_text(css("form"), "Choose a suspect, or “No one”.")
    tab.click("Vicar")
    tab.click("Seal my report")
    expect tab.has_text(css("form"), "Say how sure you are.")
    tab.click("A hunch")
    tab.click("Seal my report")
    expect tab.has_text(css("dialog"), "You suspect Vicar (a hunch).")
    tab.click("Cancel")
    expect named_by(bo, draft).is_empty() and tab.is_checked("Vicar")
  })
}

test "a report is filed once, under its own chapter, whatever the network does" with test_tabs {
  play(() => {
    draft = open_book()
    bo = draft.add_reader("bo")
    tab = draft.open_reading(bo)
    finish(tab, "Arrival")
    tab.set_network(each(:lost_request(1), :lost_reply(1), :repeat(5s)))
    answer(tab, ["Vicar", "Certain"])
    wait(45s)
    expect named_by(bo, draft) == ["Vicar"] and tab.is_visible("Now read “The Will”")
  })
}

test "a late answer from a second device isn't filed under the next chapter" with test_tabs {
  play(() => {
    draft = open_book()
    bo = draft.add_reader("bo")
    tab = draft.open_reading(bo)
    finish(tab, "Arrival")
    tab.set_network(:late_request(2s))
    answer(tab, ["Vicar", "Certain"])
    bo.send(draft.reporting(1, "Butler"))
    expect becomes_true(
      10s,
      () => tab.has_text(css("body"), "You've already reported on chapter 1"),
    )
    expect named_by(bo, draft) == ["Butler"]
  })
}

test "a reader who is waiting gets their question when the draft opens" with test_tabs {
  play(() => {
    draft = listed_book()
    tab = draft.open_reading(draft.add_reader("bo"))
    expect tab.is_visible("The authors are still getting ready")
    draft.set_open(true)
    expect becomes_true(5s, () => tab.is_visible("Now read “Arrival”"))
    draft.set_open(false)
    expect becomes_true(5s, () => tab.is_visible("The authors aren't taking reports just now"))
  })
}

// What their shelf says of a draft, and then the heading of its screen.
fn told(reader: TestClient, draft: TestDraft) -> List<Text> {
  reader.open_tab("/").texts(css("a[href='/read/{draft.id}'] .status"))
    + draft.open_reading(reader).texts(css(".rest h2"))
}

test "a reader's shelf and screen agree on why there's no question" with test_tabs {
  play(() => {
    first = six_chapter_book(reveal_chapter: 5)
    bo = first.read_by("bo", naming("TTTLLL"))
    (cy, di) = (first.read_by("cy", naming("TT")), first.read_by("di", naming("TT")))
    second = first.next_draft()
    expect told(second.add_reader("ed"), second)
      == ["Being prepared", "The authors are still getting ready"]

    second.set_open(true)
    for reader in [bo, cy] {
      second.admit(reader)
      second.report_as(reader, naming("T"))
    }

    first.set_open(false)
    expect told(bo, first) == ["Finished", "You've reported on every chapter"]
    expect told(cy, first) == ["You're on a later draft", "You've reported on a later draft"]
    expect told(di, first) == ["Closed", "The authors aren't taking reports just now"]
    expect di.open_tab("/join/{first.code()}").is_visible("Carry on reading")
  })
}

test "a draft with no chapters is never finished, and asks no question" with test_tabs {
  play(() => {
    draft = book_with(1, ["Niece", "Vicar"])
    bo = draft.add_reader("bo")
    draft.author.send(Server.chapters.remove(draft.id, Seen.of(draft.chapter(1))))
    expect told(bo, draft) == ["Chapter 1 is next", "The authors aren't taking reports just now"]
  })
}
