// The screen that sets a draft against the one before.
import calls { Seen }
import test_tabs { BrowserTab, css }
import server/scenarios { wait }
import ../share/words { Name }
import ./chapters
import ./findings
import ./fixture { book_with, naming, six_chapter_book, TestDraft }
import ./main { play }
import ./screens { headline_on, texts_on, trails_on }
import ./solutions

with scenarios, test_tabs

test "Compare is offered from draft 2, and sets a draft against the one just before it" {
  play(() => {
    first = six_chapter_book()
    expect not first.open_findings().is_visible("Compare")
    expect first.author.send(Server.findings.comparison(first.id)) fails e and e.kind is :not_found

    bo = first.read_by("bo", ["Dr Lorne"; 6])
    second = first.open_next_draft()
    second.read_by("cy", ["Mrs Finch"; 6])
    third = second.open_next_draft()
    third.read_by("di", naming("FLLLLL"))

    // If Bo counted in draft 2, it would leak.
    second.admit(bo)
    second.report_as(bo, ["Dr Lorne"; 6])
    for (draft, number, said) in [
      (second, 2, "The leak is closed"),
      (third, 3, "A leak has opened"),
    ] {
      tab = draft.open_findings()
      tab.click("Compare")
      expect tab.texts(css(".outcome h2")) == [said]
      expect tab.texts(css(".side > h3")) == ["Draft {number - 1}", "Draft {number}"]
    }
  })
}

test "each side has the headline, notes, warnings, totals and bands of its own Findings" {
  play(() => {
    first = six_chapter_book()
    first.lay_trail("Tom Reed", [2])
    first.read_by("bo", naming("TTLLLL"))
    second = first.open_next_draft()
    tab = second.open_comparison()

    second.mark_culprit("Mrs Finch", reveal_chapter: 5)
    second.read_by("cy", naming("LTTTFF"))
    for name in ["di", "ed"] { second.read_by(name, naming("-L")) }
    second.set_entrance("Tom Reed", 3)
    expect texts_on(tab, ".outcome h2") == ["So far, the leak is closed"]
    expect headline_on(tab, within: ".draft-2") == [
      "A false trail to Tom Reed begins in chapter 2, but Tom Reed doesn't appear until chapter 3.",
      "So far, the solution holds until the reveal",
      "0 of 1 finished reader settled on Mrs Finch before chapter 5.",
      "2 of 3 readers are still reading, so this may change.",
      "0",
      "1",
      "0",
      "2",
    ]

    for (draft, side) in [(first, ".draft-1"), (second, ".draft-2")] {
      own = draft.open_findings()
      expect headline_on(tab, within: side) == headline_on(own)
      expect texts_on(tab, "{side} .legend li, {side} .flag") == texts_on(own, ".legend li, .flag")
      for name in ["Dr Lorne", "Tom Reed"] {
        band = ".band[data-name='{name}']"
        expect tab.attribute(css("{side} {band}"), "d") == own.attribute(css(band), "d")
      }
    }

    // Tom Reed is innocent in both, and Dr Lorne only in the second.
    expect tab.count(css(".band.tone-2[data-name='Tom Reed']")) == 2
    expect tab.count(css(".draft-1 .band.tone-1[data-name='Dr Lorne'], .draft-2 .band.tone-3")) == 2

    expect tab.count(css(".camp")) == 0
    tab.click(css(".draft-2 .chapters [aria-label='Chapter 2']"))
    expect tab.texts(css(".camp strong")) == ["di", "ed", "cy"]
  })
}

test "a draft with no reports, culprit or chapters can be compared" {
  play(() => {
    first = book_with(1, ["Niece", "Vicar"])
    second = first.next_draft()
    first.mark_culprit("Niece")
    second.author.send(Server.chapters.remove(second.id, Seen.of(second.chapter(1))))
    tab = second.open_comparison()
    expect texts_on(tab, ".outcome h2") == ["Too early to compare"]
    expect headline_on(tab, within: ".draft-1")
      == ["Too early to tell", "There are no reports to count yet.", "0", "0", "0", "0"]
    expect headline_on(tab, within: ".draft-2")[0] == "Who did it?"
    expect texts_on(tab, ".side .empty")
      == ["Draft 1 has no bands yet.", "Draft 2 has no bands yet."]
  })
}

test "a trail is paired with its own original, and only while they point at one character" {
  play(() => {
    first = six_chapter_book()
    first.lay_trail("Mrs Finch", [1])
    first.lay_trail("Mrs Finch", [3])
    first.read_by("bo", naming("FTT"))
    second = first.open_next_draft()
    second.read_by("cy", naming("TFTT"))
    tab = second.open_comparison()
    (won, lost) = ("Won over 1 of 1 reader", "Won over 0 of 1 reader")

    // They change places in the second draft.
    second.edit_trail(0, "Mrs Finch", [4])
    second.edit_trail(1, "Mrs Finch", [2])
    expect trails_on(tab) == [
      "Worse", "Mrs Finch", won, "Mrs Finch", lost,
      "Better", "Mrs Finch", lost, "Mrs Finch", won,
    ]

    second.author.send(
      Server.solutions.remove_trail(second.id, Seen.of(second.solution().trails[1]))
    )
    second.lay_trail("Mrs Finch", [3])
    first.edit_trail(0, "Tom Reed", [2])
    expect trails_on(tab) == [
      "Only in draft 1", "Tom Reed", won, "Only in draft 1", "Mrs Finch", lost,
      "Only in draft 2", "Mrs Finch", lost, "Only in draft 2", "Mrs Finch", lost,
    ]

    second.edit_trail(0, "Tom Reed", [5])
    expect trails_on(tab)[..5]
      == ["Too early", "Tom Reed", won, "Tom Reed", "Nobody has got this far yet."]
  })
}

// The grade, and then each draft's score with whatever is under it.
fn scores_on(tab: BrowserTab) -> List<Text> { texts_on(tab, ".pair .badge, .pair p") }

test "a trail's grade is only so far, while a reader of either draft is partway through it" {
  play(() => {
    first = six_chapter_book(reveal_chapter: 5)
    first.lay_trail("Tom Reed", [2, 3, 4])
    first.read_by("bo", naming("FFFTLL"))
    first.read_by("cy", naming("FFFFLL"))
    second = first.open_next_draft()
    di = second.read_by("di", naming("F"))
    tab = second.open_comparison()
    (half, partway) = ("Won over 1 of 2 readers", "1 still has some of it to read.")
    expect scores_on(tab) == ["Too early", half, "Nobody has got this far yet."]

    second.report_as(di, naming("F"), from: 2)
    expect scores_on(tab) == ["So far, worse", half, "Won over 0 of 1 reader", partway]
    expect tab.count(css(".pair .danger, .pair .success")) == 0
    second.report_as(di, naming("T"), from: 3)
    expect scores_on(tab) == ["Better", half, "Won over 1 of 1 reader"]
    expect tab.texts(css(".pair .success")) == ["Better"]

    ed = second.read_by("ed", naming("FF"))
    expect scores_on(tab) == ["So far, the same", half, half, partway]
    second.report_as(ed, naming("FF"), from: 3)
    expect scores_on(tab) == ["Same", half, half]

    first.read_by("flo", naming("FF"))
    expect scores_on(tab) == ["So far, better", "Won over 1 of 3 readers", partway, half]
    expect tab.count(css(".pair .danger, .pair .success")) == 0
    first.set_removed("flo", true)
    expect scores_on(tab) == ["Same", half, half]
  })
}

test "a reader who suspected already isn't partway, and can still change a final grade" {
  play(() => {
    first = six_chapter_book(reveal_chapter: 5)
    first.lay_trail("Tom Reed", [2, 3, 4])
    first.read_by("bo", naming("FFFTLL"))
    second = first.open_next_draft()
    cy = second.read_by("cy", naming("TT"))
    tab = second.open_comparison()
    won = "Won over 1 of 1 reader"
    expect scores_on(tab) == ["Worse", won, "Won over 0 of 1 reader"]
    second.report_as(cy, naming("FT"), from: 3)
    expect scores_on(tab) == ["Same", won, won]
  })
}

test "a trail that has no grade also says who is partway, and a returning reader isn't" {
  play(() => {
    first = six_chapter_book(reveal_chapter: 5)
    first.lay_trail("Tom Reed", [2, 3, 4])
    readers = ["bo", "cy"].map(name => first.read_by(name, naming("FF")))
    second = first.open_next_draft()
    second.admit(readers[0])
    second.report_as(readers[0], naming("FF"))
    tab = second.open_comparison()
    earlier: List<Text> = ["Won over 0 of 2 readers", "2 still have some of it to read."]
    later: List<Text> = ["Nobody has got this far yet."]
    expect scores_on(tab) == ["Too early"] + earlier + later
    second.edit_trail(0, "Mrs Finch", [2, 3, 4])
    expect scores_on(tab) == ["Only in draft 1"] + earlier + ["Only in draft 2"] + later
  })
}

test "a comparison of long books with long names fits a phone or a tablet" {
  play(() => {
    name = Name.of("W".repeat(100)) else never
    first = book_with(60, ["Niece", name])
    first.mark_culprit("Niece")
    first.lay_trail(name, [1], clue: "w".repeat(200))
    first.read_by("bo", [name, "Niece"])
    second = first.open_next_draft()
    second.read_by("cy", [name])
    tab = second.open_comparison()
    for width in [320, 390, 820] {
      tab.resize(width, 800)
      wait(1s)
      for part in ["main", ".book-nav", ".draft-1 .headline", ".draft-1 .stack", ".pair"] {
        expect not tab.overflows_horizontally(css(part))
      }
    }
  })
}
