// "Your path", on a reader's screen.
import calls { Edit }
import test_tabs { BrowserTab, css }
import server/scenarios { TestClient }
import ../share/guess { Sureness }
import ../share/story { Character, Profile }
import ../share/words { Name }
import ./cast
import ./chapters
import ./fixture { book_with, six_chapter_book, TestDraft, three_suspects }
import ./main { play }
import ./screens { legend_on, line_now, summary_on, texts_on }

with scenarios, test_tabs

const lorne = "Dr Lorne"
const vane = "Dr Vane"
const finch = "Mrs Finch"
const reed = "Tom Reed"

fn step(chapter: Int) -> Text { ".path > :nth-child({chapter})" }

// Each block's tone, where 0 is gray and 1 is red, and a dot for each empty place.
fn blocks_on(tab: BrowserTab) -> Text {
  places = List.filled_by(tab.count(css(".path > *")), i => {
    classes = (tab.attribute(css(step(i + 1)), "class") else "").words().list()
    if classes.has("unread") { return Text(".") }
    Text(classes.filter_map(it => it.strip_prefix("tone-"))[0])
  })

  places.join(" ")
}

// Each part follows on from the one before, and Bo never reloads.
test "a reader's path follows their reports and the draft" {
  set_time_limit(5m)
  play(() => {
    draft = six_chapter_book()
    bo = draft.add_reader("bo")
    tab = draft.open_reading(bo)
    expect texts_on(tab, "h2") == ["Now read chapter 1"]

    bo_reads_half(draft, bo, tab)
    bo_finishes(draft, bo, tab)
    others_finish(draft)
    the_draft_changes(draft, bo, tab)
    bo_returns(draft, bo, tab)
  })
}

fn bo_reads_half(draft: TestDraft, bo: TestClient, tab: BrowserTab) {
  bo.send(draft.reporting(1, reed, sureness: :very))
  expect texts_on(tab, "h2") == ["Now read chapter 2", "Your path", "Your notebook"]
  expect summary_on(tab) == ["No switches"] and legend_on(tab) == [reed]

  bo.send(draft.reporting(2, ""))
  bo.send(draft.reporting(3, finch, sureness: :certain))
  expect summary_on(tab) == ["2 switches"] and line_now(tab) == []
  expect blocks_on(tab) == "2 0 3 . . ."
  expect legend_on(tab) == [reed, finch, "No one"]
  expect tab.texts(css(".legend .tone-2, .legend .tone-0")) == [reed, "No one"]
  for attribute in ["aria-label", "data-tip"] {
    expect [1, 2, 3].map(chapter => tab.attribute(css(step(chapter)), attribute) else "")
      == ["Chapter 1: Tom Reed (very sure)", "Chapter 2: No one", "Chapter 3: Mrs Finch (certain)"]
  }

  heights = tab.bounding_boxes(css(".path i")).map(box => box.height)
  expect heights[2] > heights[0] > heights[1] > 0.0
}

fn bo_finishes(draft: TestDraft, bo: TestClient, tab: BrowserTab) {
  draft.report_as(bo, [lorne; 2], from: 4)
  expect summary_on(tab) == ["3 switches"] and line_now(tab) == []

  tab.click("I've finished chapter 6")
  for label in [lorne, "Certain", "Seal my report", "Seal it"] { tab.click(label) }
  expect summary_on(tab) == ["3 switches", "You settled on Dr Lorne at chapter 4."]
  expect blocks_on(tab) == "2 0 3 4 4 4" and line_now(tab) == [4, 5, 6]
  expect draft.open_findings().texts(css(".reader-table tbody td:not(.path-cell)"))
    == ["bo", "3", "Solved at chapter 4"]
}

fn others_finish(draft: TestDraft) {
  cys = draft.open_reading(draft.read_by("cy", [lorne, lorne, lorne, lorne, "", lorne]))
  expect summary_on(cys) == ["2 switches", "You settled on Dr Lorne at chapter 6."]
  expect line_now(cys) == [6]

  di = draft.read_by("di", [reed])
  for i, sureness in Sureness.all { di.send(draft.reporting(2 + i, lorne, sureness: sureness)) }
  dis = draft.open_reading(di)
  expect summary_on(dis) == ["1 switch", "You settled on Dr Lorne at chapter 2."]
  expect line_now(dis) == [2, 3, 4, 5, 6]

  eds = draft.open_reading(draft.read_by("ed", [""; 6]))
  expect summary_on(eds) == ["No switches", "You ended with no suspect."]
  expect blocks_on(eds) == "0 0 0 0 0 0" and line_now(eds) == [] and legend_on(eds) == ["No one"]
}

fn the_draft_changes(draft: TestDraft, bo: TestClient, tab: BrowserTab) {
  Character { id, profile } = draft.character(lorne)
  _ = draft.author.send(Server.cast.update(draft.id, id, Edit.of(profile, Profile { name: vane })))
  expect legend_on(tab) == [reed, finch, vane, "No one"]
  expect summary_on(tab) == ["3 switches", "You settled on Dr Vane at chapter 4."]
  expect tab.attribute(css(step(6)), "data-tip") == "Chapter 6: Dr Vane (certain)"

  draft.author.send(Server.chapters.add(draft.id, [""]))
  expect summary_on(tab) == ["3 switches"] and line_now(tab) == []
  expect blocks_on(tab) == "2 0 3 4 4 4 ."

  bo.send(draft.reporting(7, vane))
  expect_bos_whole_path(tab)
  draft.set_open(false)
  expect_bos_whole_path(tab)
}

fn expect_bos_whole_path(tab: BrowserTab) {
  expect summary_on(tab) == ["3 switches", "You settled on Dr Vane at chapter 4."]
  expect blocks_on(tab) == "2 0 3 4 4 4 4" and line_now(tab) == [4, 5, 6, 7]
}

fn bo_returns(first: TestDraft, bo: TestClient, first_tab: BrowserTab) {
  second = first.open_next_draft()
  second.admit(bo)
  tab = second.open_reading(bo)
  expect texts_on(tab, "h2") == ["Now read chapter 1"]

  second.report_as(bo, [vane; 7])
  expect summary_on(tab) == ["No switches", "You settled on Dr Vane at chapter 1."]
  expect blocks_on(tab) == "2 2 2 2 2 2 2" and line_now(tab) == [1, 2, 3, 4, 5, 6, 7]
  expect_bos_whole_path(first_tab)
}

test "a reader who can't go on, but has a chapter left, isn't told that they've settled" {
  play(() => {
    draft = six_chapter_book()
    bo = draft.read_by("bo", [each(lorne, ""); 5])
    if each(true, false) {
      draft.set_open(false)
    } else {
      second = draft.open_next_draft()
      second.admit(bo)
      second.report_as(bo, [lorne; 6])
    }

    tab = draft.open_reading(bo)
    expect summary_on(tab) == ["No switches"] and line_now(tab) == []
  })
}

test "a reader's path looks the same whoever did it, and whatever anyone else has guessed" {
  play(() => {
    draft = book_with(4, ["Cook", lorne, finch, reed])
    tab = draft.open_reading(draft.read_by("bo", [reed, lorne, finch, finch]))
    match each(0..5) {
      0 => {}
      1 => draft.mark_culprit(finch, reveal_chapter: 2)
      2 => draft.mark_culprit(lorne)
      3 => draft.lay_trail("Cook", [1])
      else => draft.read_by("cy", ["Cook", ""])
    }

    expect summary_on(tab) == ["2 switches", "You settled on Mrs Finch at chapter 3."]
    expect blocks_on(tab) == "2 3 4 4" and line_now(tab) == [3, 4]
    expect legend_on(tab) == [reed, lorne, finch]
  })
}

// ## On a phone

// Each block is wide enough to see, is inside the window, and has its place to itself.
fn expect_blocks_to_fit(tab: BrowserTab, count: Int, width: Int) {
  tab.resize(width, 800)
  expect not tab.overflows_horizontally(css("html, .own-path, .path"))
  blocks = tab.bounding_boxes(css(".path i"))
  expect blocks.size == count
  for i, block in blocks {
    expect block.width >= 8.0 and block.height >= 8.0
    expect 0.0 <= block.x and block.x + block.width <= F64(width)
    expect not blocks[..i].any(earlier => earlier.overlaps(block))
  }
}

test "every block of a long book can be seen on a phone" {
  set_time_limit(5m)
  play(() => {
    draft = book_with(200, three_suspects)
    flo = draft.read_by("flo", List.filled_by(150, i => if i % 2 == 0 { finch } else { reed }))
    tab = draft.open_reading(flo)
    expect summary_on(tab) == ["149 switches"] and tab.count(css(".path .unread")) == 50
    expect_blocks_to_fit(tab, count: 150, width: 390)
  })
}

test "the longest name fits a phone, in the legend and in the sentence" {
  play(() => {
    name = Name.of("W".repeat(100)) else never
    draft = book_with(2, [name, reed])
    tab = draft.open_reading(draft.read_by("bo", ["", name]))
    expect summary_on(tab) == ["1 switch", "You settled on {name} at chapter 2."]
    expect_blocks_to_fit(tab, count: 2, width: 320)
  })
}

test "the largest book fits too, with every character named" {
  set_time_limit(5m)
  play(() => {
    names = List.filled_by(100, n => Name.of(n.zero_pad(100)) else never)
    draft = book_with(200, names)
    tab = draft.open_reading(draft.read_by("bo", List.filled_by(200, i => names[i / 2][..])))
    expect summary_on(tab) == ["99 switches", "You settled on {names[99]} at chapter 199."]
    expect legend_on(tab) == names.map(name => Text(name)) and line_now(tab) == [199, 200]
    for width in [320, 1280] { expect_blocks_to_fit(tab, count: 200, width: width) }
  })
}
