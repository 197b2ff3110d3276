// One book's story, from a draft that leaks to its tenth. Each part follows on from the one before.
// test/saved_before_drafts.py has a book that was saved before there were drafts.
import calls { Edit }
import test_tabs { BrowserTab, css }
import server/scenarios { TestClient }
import ../share/story { Profile }
import ./books
import ./cast
import ./chapters
import ./drafts
import ./fixture { naming, six_chapter_book, TestDraft }
import ./joining
import ./main { play }
import ./screens { findings_on, texts_on, trails_on }
import ./readers
import ./reading

with scenarios, test_tabs

// `compare` is a tab that stays open on draft 2's comparison.
data Rewrite {
  first: TestDraft,
  second: TestDraft,
  compare: BrowserTab,
  al: TestClient,
  bo: TestClient,
  cy: TestClient,
  ed: TestClient,
  flo: TestClient,
}

fn won(count: Int, reached: Int) -> Text { "Won over {count} of {reached} readers" }

fn Rewrite.says(self) -> Text { texts_on(@compare, ".outcome h2")[0] }

test "a book is rewritten, read again and compared" {
  set_time_limit(5m)
  play(() => {
    book = start_second_draft()
    gus = book.read_second_draft()
    book.bo_returns()
    book.ed_moves_on(gus)
    book.more_readers_come()
    book.solutions_are_edited()
    book.go_on_to_ten_and_delete(gus)
  })
}

fn start_second_draft() -> Rewrite {
  first = six_chapter_book(reveal_chapter: 6)
  first.lay_trail("Mrs Finch", [2])
  (ann, al) = (first.author, first.add_coauthor("al"))
  (bo, cy) = (first.read_by("bo", naming("TFLLLL")), first.read_by("cy", naming("TTLLLL")))
  first.read_by("di", naming("TTTTTL"))
  (ed, flo) = (first.read_by("ed", naming("T")), first.add_reader("flo"))
  anns_tab = first.open_findings()
  expect texts_on(anns_tab, ".headline h2, .score")
    == ["The solution leaks in chapter 3", won(1, 3)]
  before = findings_on(anns_tab)

  // Ann's request is on its way when Al's arrives.
  anns_tab.set_network(:late_request(2s))
  anns_tab.click("Start the next draft")
  second = TestDraft { id: al.send(Server.drafts.start_next(first.id)), author: ann }
  anns_tab.set_network(:ok)
  expect texts_on(anns_tab, ".drafts > button")[0] == "Draft 2 of 2"
  expect anns_tab.is_visible("Being prepared") and second.code() != first.code()
  expect ann.send(Server.readers.panel(second.id)).readers.is_empty()

  ann.send(Server.chapters.add(second.id, ["Prologue"]))
  ann.send(Server.chapters.move(second.id, second.chapter(7).id, second.chapter(1).id))
  finch = second.character("Mrs Finch")
  _ = al.send(Server.cast.update(second.id, finch.id, Edit.of(finch.profile, Profile {
    name: "Mrs Crane",
  })))

  expect second.solution().ending.revealed_in == second.chapter(7).id
  expect second.solution().trails.map(trail => trail.plant.numbers(second.story())) == [[3]]

  expect findings_on(first.open_findings()) == before
  expect (ed.send(Server.reading.notebook(first.id)).question?.suspects else []).map(it => it.name)
    == ["Dr Lorne", "Mrs Finch", "Tom Reed"]
  book = Rewrite { first, second, compare: second.open_comparison(), al, bo, cy, ed, flo }
  expect book.says() == "Too early to compare"
  expect trails_on(book.compare)
    == ["Too early", "Mrs Finch", won(1, 3), "Mrs Crane", "Nobody has got this far yet."]
  book
}

// Returns Gus.
fn Rewrite.read_second_draft(self) -> TestClient {
  @second.set_open(true)
  @second.admit(@flo)
  @second.report_as(@flo, naming("TTCCCLL"))
  gus = @second.read_by("gus", naming("TTTTTTL"))
  expect @people() == ["flo", "gus"]
  expect texts_on(@compare, ".headline h2")
    == ["The solution leaks in chapter 3", "The solution leaks in chapter 6"]
  expect @says() == "The leak is 2 chapters closer to the reveal"
  expect trails_on(@compare) == ["Better", "Mrs Finch", won(1, 3), "Mrs Crane", won(1, 2)]
  expect @compare.attribute(css(".band[data-name='Mrs Finch']"), "class")
    == @compare.attribute(css(".band[data-name='Mrs Crane']"), "class")
  gus
}

// Draft 2's readers, each followed by their mark if they have one.
fn Rewrite.people(self) -> List<Text> {
  tab = @al.open_tab("/books/{@second.id}/people")
  listed = texts_on(tab, ".readers strong, .readers .badge")
  tab.close()
  listed
}

fn Rewrite.bo_returns(self) {
  findings = @second.open_findings()
  before = (findings_on(findings), findings_on(@compare))
  @second.admit(@bo)
  @bo.send(@second.reporting(1, "Dr Lorne", note: "I remember her"))
  @second.report_as(@bo, naming("LLLLLL"), from: 2)
  expect (findings_on(findings), findings_on(@compare)) == before
  expect @people() == ["bo", "Returning", "flo", "gus"]
  expect texts_on(findings, ".returning .list") == ["bo Chapter 1: Dr Lorne I remember her"]
  expect shelf_of(@bo) == ["Fog (draft 2)", "Fog"]

  @first.set_removed("bo", true)
  expect shelf_of(@bo) == ["Fog (draft 2)"] and @people() == ["bo", "Returning", "flo", "gus"]
  expect findings_on(findings) == before.0
  @first.set_removed("bo", false)
}

fn shelf_of(reader: TestClient) -> List<Text> {
  reader.send(Server.reading.shelf()).map(it => it.title)
}

fn Rewrite.ed_moves_on(self, gus: TestClient) {
  @second.admit(@ed)
  @ed.send(@first.reporting(2, "Mrs Finch"))
  trail: List<Text> = ["Same", "Mrs Finch", won(2, 4), "Mrs Crane", won(1, 2)]
  expect trails_on(@compare) == trail

  @ed.send(@second.reporting(1, "Tom Reed"))
  why = "You've reported on a later draft, so you can't report on this one."
  expect @ed.send(@first.reporting(3, "Mrs Finch")) fails e and e.message == why
  expect trails_on(@compare) == trail
  @first.admit(gus)
  expect gus.send(@first.reporting(1, "Tom Reed")) fails e and e.message == why
}

fn Rewrite.more_readers_come(self) {
  newcomers = ["hal", "ida", "jo"].map(name => @second.read_by(name, naming("T")))
  expect texts_on(@compare, ".draft-2 .caveat")
    == ["3 of 5 readers are still reading, so this may change."]
  expect @says() == "So far, the leak is 2 chapters closer to the reveal"

  @second.report_as(newcomers[0], naming("TTTTTL"), from: 2)
  expect @says() == "The leak is closed"
  expect trails_on(@compare) == ["Worse", "Mrs Finch", won(2, 4), "Mrs Crane", won(1, 3)]
}

fn Rewrite.solutions_are_edited(self) {
  @second.edit_trail(0, "Mrs Crane", [3, 4])
  expect trails_on(@compare) == ["Worse", "Mrs Finch", won(2, 4), "Mrs Crane", won(1, 3)]
  @second.edit_trail(0, "Tom Reed", [3, 4])
  expect trails_on(@compare)
    == ["Only in draft 1", "Mrs Finch", won(2, 4), "Only in draft 2", "Tom Reed", won(0, 3)]

  @first.mark_culprit("Dr Lorne", reveal_chapter: 3)
  expect @says() == "The solution holds in both"
  @second.set_removed("hal", true)
  expect @says() == "A leak has opened"
  @first.mark_culprit("Dr Lorne", reveal_chapter: 4)
  expect @says() == "The leak hasn't moved"
}

fn Rewrite.go_on_to_ten_and_delete(self, gus: TestClient) {
  ann = @first.author
  expect ann.send(Server.drafts.discard(@second.id)) fails e and e.kind is :invalid
  expect @al.send(Server.drafts.discard(@second.next_draft().id)) == @second.id
  third = @second.next_draft()
  expect ann.send(Server.books.manuscript(third.id)).draft_number == 3
  third.admit(@cy)
  expect ann.send(Server.readers.panel(third.id)).readers.map(it => it.is_returning) == [true]

  var all: List<TestDraft> = [@first, @second, third]
  while all.size < 10 { all.push(all[all.size - 1].next_draft()) }
  expect all[9].next_draft() fails e and e.message == "A book can have up to 10 drafts."
  for author in [ann, @al] {
    expect author.send(Server.books.written()).map(it => it.id) == [all[9].id]
  }

  codes = all.map(draft => draft.code())
  expect @al.send(Server.books.delete(all[9].id)) fails e and e.kind is :forbidden
  ann.send(Server.books.delete(all[9].id))
  for code in codes {
    expect gus.send(Server.joining.offer(code)) fails e and e.kind is :not_found
  }

  for reader in [@bo, @cy, @ed, @flo, gus] { expect shelf_of(reader).is_empty() }
}
