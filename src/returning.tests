// Readers who come back for a later draft.
import tasks
import test_tabs { css }
import server/scenarios
import ./account { joined }
import ./findings
import ./fixture { naming, open_book, six_chapter_book, TestDraft }
import ./main { play }
import ./screens { catch_up, findings_on }
import ./readers

with scenarios

// The names of those who count in a draft's findings, and of those who are listed apart.
fn counted_and_apart(draft: TestDraft) -> (List<Text>, List<Text>) {
  file = draft.author.send(Server.findings.casefile(draft.id))
  (file.readings.map(it => it.name), file.returning.map(it => it.name))
}

fn marked_returning(draft: TestDraft) -> List<Text> {
  everyone = draft.author.send(Server.readers.panel(draft.id)).readers
  everyone.filter(it => it.is_returning).map(it => it.name)
}

test "someone who has reported on any earlier draft is returning, even if they were removed there" {
  play(() => {
    (first, other_book) = (open_book(), open_book(author_name: "zed"))
    (bo, cy, di) =
      (first.read_by("bo", ["Vicar"]), first.add_reader("cy"), other_book.read_by("di", ["Vicar"]))
    first.set_removed("bo", each(false, true))
    third = first.next_draft().open_next_draft()
    for reader in [bo, cy, di] {
      third.admit(reader)
      third.report_as(reader, ["Niece"])
    }

    expect counted_and_apart(third) == (["cy", "di"], ["bo"]) and marked_returning(third) == ["bo"]
    expect marked_returning(first) == []

    third.set_removed("bo", true)
    expect counted_and_apart(third) == (["cy", "di"], []) and marked_returning(third) == ["bo"]
  })
}

test "someone who joins two drafts becomes returning with their first report on the earlier" {
  play(() => {
    first = open_book()
    (second, bo) = (first.open_next_draft(), joined("bo"))
    second.admit(bo)
    first.admit(bo)
    expect counted_and_apart(second) == ([], [])
    first.report_as(bo, [""])
    expect counted_and_apart(second) == ([], ["bo"]) and counted_and_apart(first) == (["bo"], [])
  })
}

const moved_on = "You've reported on a later draft, so you can't report on this one."

test "a report on a draft ends someone's reports on every earlier one, and no later one" {
  play(() => {
    first = open_book()
    second = first.open_next_draft()
    third = second.open_next_draft()
    (fourth, bo) = (third.open_next_draft(), first.read_by("bo", ["Vicar"]))
    for draft in [second, third, fourth] { draft.admit(bo) }
    bo.send(first.reporting(2, "Vicar"))

    bo.send(third.reporting(1, "Niece"))
    third.set_removed("bo", each(false, true))
    for report in [first.reporting(3, "Vicar"), second.reporting(1, "Vicar")] {
      expect bo.send(report) fails e and e.message == moved_on
    }

    bo.send(fourth.reporting(1, "Niece"))
    expect first.author.send(Server.findings.casefile(first.id)).readings.map(it => it.guesses.size)
      == [2]
  })
}

test "someone who reports on two drafts at once counts in just one of them" {
  play(() => {
    first = open_book()
    (second, bo) = (first.open_next_draft(), first.add_reader("bo"))
    second.admit(bo)
    reports = [first.reporting(1, "Vicar"), second.reporting(1, "Niece")]
    simulate(only: [], () => {
      statuses = tasks.map_index(2, i => bo.post_call(reports[i]).status())
      counted = (counted_and_apart(first).0, counted_and_apart(second).0)
      expect (statuses == [200, 200] and counted == (["bo"], []))
        or (statuses == [403, 200] and counted == ([], ["bo"]))
    })
  })
}

// ## Through the page

test "a reader who has moved on is told why there's no question, and can look back" with test_tabs {
  play(() => {
    first = open_book()
    (bo, second) = (first.read_by("bo", ["Vicar"]), first.open_next_draft())
    second.admit(bo)
    tab = first.open_reading(bo)
    expect tab.is_visible("Now read “The Will”")
    second.report_as(bo, ["Niece"])
    first.set_open(each(true, false))
    catch_up()
    expect tab.texts(css("h2"))
      == ["You've reported on a later draft", "Your path", "Your notebook"]
    expect tab.texts(css(".notebook strong")) == ["Vicar"]
    tab.visit("/")
    expect tab.texts(css(".reading .status")) == ["“The Will” is next", "You're on a later draft"]
  })
}

test "returning readers are listed apart, and change nothing in the findings" with test_tabs {
  play(() => {
    first = six_chapter_book(reveal_chapter: 6)
    first.lay_trail("Tom Reed", [2])
    back = ["bo", "cy", "di"].map(name => first.read_by(name, ["Dr Lorne"]))
    second = first.open_next_draft()
    second.read_by("flo", naming("LTTTTL"))
    tab = second.open_findings()
    before = findings_on(tab)
    expect before[0].starts_with("The solution holds") and tab.count(css(".returning")) == 0

    // Nobody else names Mrs Finch, who is listed before Tom Reed, or no one.
    for reader in back { second.admit(reader) }
    back[0].send(second.reporting(1, "Dr Lorne", note: "I remember her"))
    second.report_as(back[0], ["Dr Lorne"; 5], from: 2)
    second.report_as(back[1], naming("FT-"))
    expect findings_on(tab) == before
    expect tab.texts(css(".returning strong")) == ["bo", "cy", "di"]
    expect tab.texts(css(".returning small, .returning q"))
      == ["Chapter 1: Dr Lorne", "I remember her", "No reports yet"]
    expect tab.count(css(".returning .step[role=img]")) == 6 + 3
    expect tab.count(css(".returning .settled, .returning .verdict")) == 0

    // Tom Reed has his band's color, and Mrs Finch has the next.
    expect tab.count(css(".band.tone-2[data-name='Tom Reed']")) == 1
    expect tab.count(css(".returning .tone-2[aria-label^='Chapter 2: Tom Reed']")) == 1
    expect tab.count(css(".returning .tone-3[aria-label^='Chapter 1: Mrs Finch']")) == 1

    tab.click("People")
    expect tab.texts(css(".readers strong, .readers .badge"))
      == ["bo", "Returning", "cy", "Returning", "di", "Returning", "flo"]
  })
}

test "a draft that only has returning readers lists them, and has no findings yet" with test_tabs {
  play(() => {
    first = six_chapter_book()
    (bo, second) = (first.read_by("bo", ["Mrs Finch"]), first.open_next_draft())
    second.admit(bo)
    second.report_as(bo, ["Dr Lorne"; 6])
    tab = second.open_findings()
    expect tab.texts(css("h2"))
      == ["Your findings will appear with a new reader's first report", "Returning readers"]
    expect tab.count(css(".checklist .done")) == 3 and tab.count(css(".returning .step")) == 6
  })
}
