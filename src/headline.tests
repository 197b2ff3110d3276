// What the headline says of its own verdict: what it assumed, and how far it can be trusted.
import test_tabs { BrowserTab, css }
import server/scenarios
import ./fixture { book_with, naming, six_chapter_book, three_suspects }
import ./main { play }
import ./screens { catch_up, headline_on, texts_on }

with scenarios, test_tabs

// What the headline says after its verdict and the figures behind that.
fn notes_on(tab: BrowserTab) -> List<Text> { texts_on(tab, ".headline p")[1..] }

const assumed_reveal =
  "This takes the last chapter, 6, as the reveal. Mark the reveal under Solution."

test "the headline says that it took the last chapter as the reveal, until that's marked" {
  play(() => {
    draft = six_chapter_book()
    draft.read_by("bo", naming("FFFFLL"))
    draft.read_by("cy", naming("TTTTLL"))
    tab = draft.open_findings()
    leaks: List<Text> = [
      "The solution leaks in chapter 5",
      "By then, 2 of 2 finished readers had settled on Dr Lorne for good. That's 1 chapter before the reveal.",
    ]

    totals: List<Text> = ["2", "0", "0", "0"]
    expect headline_on(tab) == leaks + [assumed_reveal] + totals
    draft.mark_culprit("Dr Lorne", reveal_chapter: 6)
    expect headline_on(tab) == leaks + totals
    draft.mark_culprit("Dr Lorne", reveal_chapter: 5)
    expect headline_on(tab) == [
      "The solution holds until the reveal",
      "0 of 2 finished readers settled on Dr Lorne before chapter 5.",
      "0",
      "2",
      "0",
      "0",
    ]
  })
}

// The last chapter is found afresh each time, so this has books of several lengths.
test "every verdict that rests on an unmarked reveal says so, and no other headline does" {
  set_time_limit(5m)
  play(() => {
    (last, suspect, is_marked) = (each(2, 7), each("Niece", "Vicar"), each(false, true))
    draft = book_with(last, ["Niece", "Vicar"])
    bo = draft.read_by("bo", [suspect])
    tab = draft.open_findings()
    expect notes_on(tab) == []
    draft.mark_culprit("Niece", reveal_chapter: if is_marked { last } else { none })
    expect notes_on(tab) == []

    for number in 2..=last { bo.send(draft.reporting(number, suspect)) }
    note: Text =
      "This takes the last chapter, {last}, as the reveal. Mark the reveal under Solution."
    expect headline_on(tab)[0].contains(if suspect == "Niece" { "leaks" } else { "holds" })
    expect notes_on(tab) == if is_marked { [] } else { [note] }
  })
}

test "one quick reader's verdict is only so far, until half of the readers have finished" {
  play(() => {
    draft = six_chapter_book(reveal_chapter: 6)
    draft.read_by("bo", naming("FLLLLL"))
    others = ["cy", "di", "ed"].map(name => draft.read_by(name, ["Tom Reed"; 5]))
    tab = draft.open_findings()
    expect headline_on(tab)[0] == "So far, the solution leaks in chapter 2"
    expect notes_on(tab) == ["3 of 4 readers are still reading, so this may change."]
    others[0].send(draft.reporting(6, "Dr Lorne"))
    expect headline_on(tab)[0] == "The solution leaks in chapter 2" and notes_on(tab) == []
    others[1].send(draft.reporting(6, "Dr Lorne"))
    expect headline_on(tab)[0] == "The solution holds until the reveal" and notes_on(tab) == []
  })
}

test "someone who was removed, or has sent nothing, isn't one of those still reading" {
  play(() => {
    draft = six_chapter_book(reveal_chapter: 5)
    for name in ["bo", "cy"] { draft.read_by(name, ["Dr Lorne"; 5]) }
    draft.read_by("di", naming("FFFFLL"))
    draft.read_by("ed", [])
    tab = draft.open_findings()
    expect headline_on(tab)[0] == "So far, the solution holds until the reveal"
    expect notes_on(tab) == ["2 of 3 readers are still reading, so this may change."]
    draft.set_removed("cy", true)
    expect headline_on(tab)[0] == "The solution holds until the reveal" and notes_on(tab) == []
  })
}

test "either verdict reads as final exactly when no more are still reading than have finished" {
  set_time_limit(5m)
  play(() => {
    (suspect, verdict) = each(("Niece", "leaks in chapter 1"), ("Vicar", "holds until the reveal"))
    draft = book_with(2, ["Niece", "Vicar"])
    draft.mark_culprit("Niece", reveal_chapter: 2)
    slow_readers = ["bo", "cy", "di", "ed"]
    for name in slow_readers { draft.read_by(name, ["Niece"]) }
    tab = draft.open_findings()
    expect headline_on(tab)[0] == "Too early to tell" and notes_on(tab) == []

    for finished in 1..=3 {
      draft.read_by("quick{finished}", [suspect, suspect])
      for reading in 0..=4 {
        for i, name in slow_readers { draft.set_removed(name, i >= reading) }
        if reading <= finished {
          expect headline_on(tab)[0] == "The solution {verdict}" and notes_on(tab) == []
        } else {
          expect headline_on(tab)[0] == "So far, the solution {verdict}"
          expect notes_on(tab)
            == ["{reading} of {reading + finished} readers are still reading, so this may change."]
        }
      }
    }
  })
}

// ## "No one" from the reveal on

fn hidden_leak_note(chapter: Int) -> Text {
  "Some readers chose “No one” from the reveal on. "
    + "Had they kept their suspect, the solution would leak in chapter {chapter}."
}

const holds = "The solution holds until the reveal"

test "authors are told of a leak that's hidden by readers who chose no one after the reveal" {
  play(() => {
    draft = six_chapter_book(reveal_chapter: 5)
    readers = ["bo", "cy", "di"].map(name => draft.read_by(name, naming("TLLLL-")))
    tab = draft.open_findings()
    expect headline_on(tab)[0] == holds and notes_on(tab) == [hidden_leak_note(2)]
    expect tab.texts(css(".verdict")) == ["Didn't solve it"; 3]
    expect tab.texts(css(".headline dd")) == ["0", "0", "3", "0"]
    expect tab.texts(css(".flag")) == ["Reveal"]

    compare = draft.next_draft().open_comparison()
    expect texts_on(compare, ".draft-1 .headline h2, .caveat") == [holds, hidden_leak_note(2)]
    expect texts_on(compare, ".draft-1 .caveat") == [hidden_leak_note(2)]

    draft.mark_culprit("Dr Lorne")
    expect notes_on(tab) == [hidden_leak_note(2), assumed_reveal]

    bos = draft.open_reading(readers[0])
    expect bos.is_visible("You ended with no suspect.") and not bos.screen().contains("leak")
  })
}

test "under a headline that has a leak, they're only told of an earlier one" {
  play(() => {
    draft = six_chapter_book(reveal_chapter: 5)
    draft.read_by("bo", naming("TLLL--"))
    for name in ["cy", "di"] { draft.read_by(name, naming("TTTLLL")) }
    tab = draft.open_findings()
    expect headline_on(tab)[0] == "The solution leaks in chapter 4" and notes_on(tab) == []

    draft.read_by("ed", naming("TTLL-L"))
    expect headline_on(tab)[0] == "The solution leaks in chapter 4"
    expect notes_on(tab) == [hidden_leak_note(3)] and tab.is_visible("Solved at chapter 6")
  })
}

test "no leak is hidden by a reader who gave up before the reveal, switched or hasn't finished" {
  play(() => {
    draft = six_chapter_book(reveal_chapter: 5)
    draft.read_by("bo", naming(each("TLL---", "TLLLLT", "TLLL-")))
    expect notes_on(draft.open_findings()) == []
  })
}

test "until the culprit is marked there's no verdict, total or note, but a trail has its score" {
  play(() => {
    draft = book_with(6, three_suspects)
    draft.lay_trail("Tom Reed", [2, 3])
    draft.read_by("bo", naming("LTLLL-"))
    tab = draft.open_findings()
    expect headline_on(tab)[0] == "Who did it?" and notes_on(tab) == []
    expect tab.count(css(".headline dd, .solvers")) == 0 and not tab.is_visible("Solved it")
    expect tab.texts(css(".verdict")) == ["No culprit is marked"]
    card: List<Text> = [
      "Won over 1 of 1 reader",
      "bo fell for it.",
      "Its longest hold was 1 chapter.",
    ]
    expect texts_on(tab, ".trail .score, .trail li") == card

    draft.mark_culprit("Dr Lorne", reveal_chapter: 5)
    expect texts_on(tab, ".trail .score, .trail li") == card + ["It drew 1 away from the culprit."]
    expect headline_on(tab)[0] == holds and notes_on(tab) == [hidden_leak_note(3)]
  })
}

test "Compare's sentence and flags go by the leak that shows, and not by a hidden one" {
  play(() => {
    first = six_chapter_book(reveal_chapter: 5)
    first.read_by("bo", naming("TTLLLL"))
    second = first.open_next_draft()
    second.read_by("cy", naming("TLLLL-"))
    tab = second.open_comparison()
    expect texts_on(tab, ".outcome h2") == ["The leak is closed"]
    expect texts_on(tab, ".draft-1 :is(.headline h2, .caveat, .flag)")
      == ["The solution leaks in chapter 3", "Leak", "Reveal"]
    expect texts_on(tab, ".draft-2 :is(.headline h2, .caveat, .flag)")
      == [holds, hidden_leak_note(2), "Reveal"]
    expect texts_on(tab, ".empty") == ["Neither draft has a false trail."]
  })
}

test "every form tells a reader what to choose once they know who did it" {
  play(() => {
    draft = six_chapter_book(reveal_chapter: 5)
    bo = draft.add_reader("bo")
    tab = draft.open_reading(bo)
    for i, suspect in naming("TLL---") {
      catch_up()
      tab.click("I've finished chapter {i + 1}")
      expect tab.texts(css(".choice:has([aria-label='No one']) small")) == [
        "I don't suspect anybody just now",
        "If the book has told you who did it, choose them instead.",
      ]
      bo.send(draft.reporting(i + 1, suspect))
    }
  })
}
