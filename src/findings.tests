import test_tabs { BrowserTab, css, open_tab }
import server/scenarios { becomes_true }
import ./chapters
import ./fixture { listed_book, naming, open_book, six_chapter_book, TestDraft }
import ./main { play }
import ./screens { headline_now }

with scenarios

test "the casefile has the reports of this draft's readers, unless they were removed" {
  play(() => {
    (draft, other) = (open_book(), open_book(author_name: "zed"))
    bo = draft.read_by("bo", ["", "Vicar"])
    draft.read_by("cy", [])
    draft.read_by("di", ["Niece"])
    draft.set_removed("di", true)
    other.read_by("ed", ["Butler"])

    readings = draft.author.send(Server.findings.casefile(draft.id)).readings
    expect readings.map(reading => reading.name) == ["bo"]
    expect readings[0].named() == [none, draft.character("Vicar").id]
    expect bo.send(Server.findings.casefile(draft.id)) fails e and e.kind is :not_found
  })
}

// ## Through the page

// The niece did it. Every figure in the tests below was worked out by hand from these reports.
fn well_read_book() -> TestDraft {
  draft = open_book()
  draft.mark_culprit("Niece")
  draft.read_by("bo", ["Niece", "Vicar", "Niece", "Niece"])
  draft.read_by("cy", ["", "Niece", "Niece", "Niece"])
  draft.read_by("di", ["Vicar", "Vicar", "Stranger", "Butler"])
  draft.read_by("ed", ["Butler", "Niece"])
  draft.read_by("flo", ["Butler"])
    .send(draft.reporting(2, "Vicar", sureness: :certain, note: "His boots"))
  draft.read_by("gus", ["Niece", "Niece", "Niece", "Niece"])
  draft.set_removed("gus", true)
  draft
}

fn outline_of(tab: BrowserTab, name: Str) -> Text {
  tab.attribute(css(".band[data-name='{name}']"), "d") else ""
}

test "a band is as thick as the number of readers who named its suspect" with test_tabs {
  play(() => {
    tab = well_read_book().open_findings()
    expect tab.texts(css(".legend li"))
      == ["Niece (the culprit)", "Vicar", "Butler", "Stranger", "No one"]

    // The drawing is 25 high, which is 5 for each reader. The niece has 1, 2, 2 and 2 of them.
    expect tab.attribute(css(".plot svg"), "viewBox") == "0 0 40 25"
    expect outline_of(tab, "Niece")
      .starts_with("M0,20 H5 C10,20 10,15 15,15 C20,15 20,15 25,15 C30,15 30,15 35,15 H40 L40,25")

    // The vicar has 1, 3, 0 and 0, on top of those.
    expect outline_of(tab, "Vicar")
      .starts_with("M0,15 H5 C10,15 10,0 15,0 C20,0 20,15 25,15 C30,15 30,15 35,15 H40 L40,15")

    expect tab.texts(css(".axis span")) == ["5 readers", "Half", "None"]

    // The vicar's name is in the middle of that band at chapter 2, and has the legend's color.
    (plot, name) =
      (tab.bounding_box(css(".plot")), tab.bounding_box(css(".band-name", text: "Vicar")))
    expect name.x < plot.x + 0.375 * plot.width < name.x + name.width
    expect name.y < plot.y + 0.3 * plot.height < name.y + name.height
    expect tab.texts(css(".legend .tone-2")) == ["Vicar"]
    expect tab.attribute(css(".band.tone-2"), "data-name") == "Vicar"

    // A hunch weighs 2, and Flo's certainty in chapter 2 weighs 5.
    tab.click("Weighted by sureness")
    expect outline_of(tab, "Vicar").starts_with("M0,21 H5 C10,21 10,12 15,12 C20,12 20,21 25,21")
  })
}

test "choosing a chapter shows who said what after it" with test_tabs {
  play(() => {
    tab = well_read_book().open_findings()
    tab.click("Chapter 2: The Will")
    expect tab.texts(css(".camp h4")) == ["Vicar 3 of 5", "Niece 2 of 5"]
    expect tab.texts(css(".camp strong")) == ["bo", "di", "flo", "cy", "ed"]
    expect tab.texts(css(".camp small")).map(line => line.replace("Switched from ", ""))
      == ["Niece", "Butler", "No one", "Butler"]
    expect tab.texts(css(".camp q")) == ["His boots"]
    tab.click("Chapter 4: Unmasked")
    expect tab.texts(css(".camp h4")) == ["Niece 2 of 3", "Butler 1 of 3"]
    expect tab.is_disabled("Next chapter")
    tab.click("Previous chapter")
    expect tab.texts(css(".camp h4")) == ["Niece 2 of 3", "Stranger 1 of 3"]
  })
}

test "the checklist follows the set-up, and gives way to the first report" with test_tabs {
  play(() => {
    draft = listed_book()
    tab = draft.open_findings()
    expect tab.texts(css(".done div")) == ["List the chapters and characters"]
    draft.mark_culprit("Niece")
    draft.set_open(true)
    bo = draft.add_reader("bo")
    expect becomes_true(5s, () => tab.count(css(".done")) == 4)
    bo.send(draft.reporting(1, "Vicar"))
    expect becomes_true(5s, () => tab.texts(css(".camp h4")) == ["Vicar 1 of 1"])
    tab.click("Chapter 2: The Will")
    expect tab.is_visible("Nobody has reported on this chapter yet.")
  })
}

test "the headline says where the solution leaks" with test_tabs {
  play(() => {
    tab = well_read_book().open_findings()
    expect headline_now(tab) == [
      "The solution leaks in chapter 3",
      "By then, 2 of 3 finished readers had settled on Niece for good. That's 1 chapter before the reveal.",
      "This takes the last chapter, 4, as the reveal. Mark the reveal under Solution.",
      "2",
      "0",
      "1",
      "2",
    ]
    expect tab.texts(css(".flag")) == ["Leak", "Reveal"]
    expect (tab.attribute(css(".flag", text: "Leak"), "style") else "").contains("62.5%")
  })
}

test "solving it in the chapter that reveals it isn't a leak" with test_tabs {
  play(() => {
    draft = well_read_book()
    draft.mark_culprit("Niece", reveal_chapter: 3)
    expect headline_now(draft.open_findings()) == [
      "The solution holds until the reveal",
      "1 of 3 finished readers settled on Niece before chapter 3.",
      "1",
      "1",
      "1",
      "2",
    ]
  })
}

test "a removed reader stays out of the findings once the draft is closed" with test_tabs {
  play(() => {
    draft = six_chapter_book(reveal_chapter: 6)
    draft.read_by("bo", ["Dr Lorne"; 6])
    draft.read_by("cy", naming("FFFFFL"))
    draft.set_removed("bo", true)
    draft.set_open(false)
    tab = draft.open_findings()
    expect column(tab, 1) == ["cy"]
      and headline_now(tab)[0] == "The solution holds until the reveal"
    draft.set_removed("bo", false)
    expect becomes_true(5s, () => headline_now(tab)[0] == "The solution leaks in chapter 1")
    expect column(tab, 1) == ["bo", "cy"] and tab.is_visible("Closed")
  })
}

test "there's no verdict without a culprit, or before anyone has finished" with test_tabs {
  play(() => {
    draft = open_book()
    for (name, suspect) in [("bo", "Niece"), ("cy", "Vicar"), ("di", "")] {
      draft.read_by(name, [suspect])
    }

    expect headline_now(draft.open_findings())[0] == "Who did it?"
    draft.mark_culprit("Niece")
    expect headline_now(draft.open_findings()) == [
      "Too early to tell",
      "Nobody has finished yet. Niece is the latest suspect of 1 of 3 readers.",
      "0",
      "0",
      "0",
      "3",
    ]
  })
}

fn column(tab: BrowserTab, number: Int) -> List<Text> {
  tab.texts(css(".reader-table tbody td:nth-child({number})"))
}

test "each reader's row shows their path, and when they settled on the truth" with test_tabs {
  play(() => {
    tab = well_read_book().open_findings()
    expect column(tab, 1) == ["cy", "ed", "bo", "di", "flo"]
    expect column(tab, 3) == ["1", "1", "2", "2", "1"]
    expect column(tab, 4) == [
      "Solved at chapter 2",
      "Since chapter 2, so far",
      "Solved at chapter 3",
      "Didn't solve it",
      "Not yet",
    ]
    expect tab.count(css(".step.settled")) == 3 + 1 + 2 and tab.count(css(".step.unread")) == 2 + 2
    flos_block = css(".step.tone-2[aria-label='Chapter 2: Vicar (certain)'] i")
    expect (tab.attribute(flos_block, "style") else "").contains("height: 100%")
    expect tab.count(css(".step.tone-1")) == 3 + 3 + 1  // The culprit's color.

    expect tab.count(css(".solvers i")) == 3
    expect tab.attribute(css(".solvers > :nth-child(2) .final"), "aria-label")
      == "cy solved it at chapter 2"
    expect tab.attribute(css(".solvers > :nth-child(3) .final"), "aria-label")
      == "bo solved it at chapter 3"
  })
}

test "adding a chapter makes a finished reader unfinished, until they report on it" with test_tabs {
  play(() => {
    draft = open_book()
    draft.mark_culprit("Niece")
    bo = draft.read_by("bo", ["Vicar", "Niece", "Niece", "Niece"])
    tab = draft.open_findings()
    expect column(tab, 4) == ["Solved at chapter 2"]
    draft.author.send(Server.chapters.add(draft.id, ["Epilogue"]))
    expect becomes_true(5s, () => column(tab, 4) == ["Since chapter 2, so far"])
    bo.send(draft.reporting(5, "Vicar"))
    expect becomes_true(5s, () => column(tab, 4) == ["Didn't solve it"])
  })
}

test "a reader who never wavered solved it at once, though the culprit's entrance was put later"
    with test_tabs {
  play(() => {
    draft = open_book()
    draft.mark_culprit("Niece")
    bo = draft.read_by("bo", ["Niece"])
    draft.set_entrance("Niece", 3)
    for number in 2..=4 { bo.send(draft.reporting(number, "Niece")) }
    expect column(draft.open_findings(), 4) == ["Solved at chapter 1"]
  })
}

test "each false trail shows how many of those who reached it were won over" with test_tabs {
  play(() => {
    draft = well_read_book()
    draft.lay_trail("Stranger", [3, 4])
    draft.lay_trail("Vicar", [2])
    draft.lay_trail("Butler", [2, 3])
    tab = draft.open_findings()
    expect tab.texts(css(".trail h3")) == ["Vicar", "Butler", "Stranger"]
    expect tab.texts(css(".trail .score"))
      == ["Won over 2 of 5 readers", "Won over 0 of 5 readers", "Won over 1 of 3 readers"]
    expect tab.texts(css(".trail:nth-child(1) li")) == [
      "bo and flo fell for it.",
      "Its longest hold was 1 chapter.",
      "It drew 1 away from the culprit.",
      "1 already suspected Vicar.",
    ]
    expect tab.texts(css(".trail:nth-child(2) li")) == ["2 still have some of it to read."]
    expect tab.count(css(".pips .won")) == 3 and tab.count(css(".pips .unmoved")) == 2 + 3 + 2

    // The lanes under the bands mark chapter 2, chapters 2 and 3, and chapters 3 and 4.
    expect [1, 2, 3, 4].map(n => tab.count(css(".planted:nth-child({n})"))) == [0, 2, 2, 1]
  })
}

test "a trail's card accounts for each reader who has reached it" with test_tabs {
  play(() => {
    draft = six_chapter_book(reveal_chapter: 5)
    draft.lay_trail("Tom Reed", [2, 3, 4])
    for (name, letters) in [
      ("bo", "FT"), ("cy", "TT"), ("di", "FFFF"), ("ed", "FLL"), ("flo", "F"),
    ] {
      draft.read_by(name, naming(letters))
    }

    tab = draft.open_findings()
    expect tab.texts(css(".trail .score, .trail li")) == [
      "Won over 1 of 4 readers",
      "bo fell for it.",
      "Its longest hold was 1 chapter.",
      "1 already suspected Tom Reed.",
      "1 still has some of it to read.",
    ]
    expect List.filled_by(
      tab.count(css(".pips i")),
      i => tab.name_of(css(".pips :nth-child({i + 1})")),
    )
      == [
        "bo was won over",
        "cy suspected them already",
        "di was unmoved",
        "ed hasn't read all of it yet",
      ]
    expect tab.name_of(css(".solvers i")) == "ed is still reading, on the culprit since chapter 2"
  })
}

test "a false trail that nobody has reached has no score" with test_tabs {
  play(() => {
    draft = open_book()
    draft.lay_trail("Vicar", [2])
    draft.read_by("bo", ["Vicar"])
    expect draft.open_findings().texts(css(".trail .score")) == ["Nobody has got this far yet."]
  })
}

test "a visitor can explore the example" with test_tabs {
  play(() => {
    tab = open_tab("/")
    tab.click("Explore this example")
    expect headline_now(tab) == [
      "The solution leaks in chapter 8",
      "By then, 5 of 8 finished readers had settled on Dr Lorne for good. That's 4 chapters before the reveal.",
      "7",
      "1",
      "0",
      "2",
    ]
    expect tab.texts(css(".trail .score"))
      == ["Won over 9 of 10 readers", "Won over 8 of 10 readers", "Won over 2 of 9 readers"]
    expect tab.texts(css(".trail:nth-child(1) li"))[1] == "Its longest hold was 4 chapters."
  })
}
