// "Your path", on a reader's screen.
import test_tabs { BrowserTab, css }
import server/scenarios { TestClient }
import ./comparing { texts_on }
import ./fixture { book_with, TestBook }
import ./main { play }

with scenarios, test_tabs

const lorne = "Dr Lorne"
const finch = "Mrs Finch"
const reed = "Tom Reed"

fn lornes_book() -> TestBook {
  book = book_with(6, [lorne, finch, reed])
  book.mark_culprit(lorne)
  book
}

fn open_path(book: TestBook, reader: TestClient) -> BrowserTab {
  reader.open_tab("/read/{book.id}")
}

// The switches, and then any sentence.
fn summary_on(tab: BrowserTab) -> List<Text> { texts_on(tab, ".own-path .summary > *") }

fn legend_on(tab: BrowserTab) -> List<Text> { texts_on(tab, ".own-path .legend li") }

fn step(chapter: Int) -> Text { ".path > :nth-child({chapter})" }

// Each block's tone, where 0 is gray and 1 is red, and a dot for each empty place.
fn blocks_on(tab: BrowserTab) -> Text {
  places = List.filled_by(tab.count(css(".path > *")), i => {
    classes = (tab.attribute(css(step(i + 1)), "class") else "").words().list()
    if classes.has("unread") { return Text(".") }
    Text(classes.filter_map(it => it.strip_prefix("tone-"))[0])
  })

  places.join(" ")
}

// The chapters that have the line under them.
fn line_on(tab: BrowserTab) -> List<Int> {
  chapters = List.filled_by(tab.count(css(".path > *")), i => i + 1)
  chapters.filter(chapter => tab.count(css("{step(chapter)}.settled")) == 1)
}

// Each part follows on from the one before, and Bo never reloads.
test "a reader's path follows their reports and the book" {
  set_time_limit(5m)
  play(() => {
    book = lornes_book()
    bo = book.add_reader("bo")
    tab = open_path(book, bo)
    expect texts_on(tab, "h2") == ["Now read chapter 1"]

    bo_reads_half(book, bo, tab)
  })
}

fn bo_reads_half(book: TestBook, bo: TestClient, tab: BrowserTab) {
  bo.send(book.reporting(1, reed, sureness: :very))
  expect texts_on(tab, "h2") == ["Now read chapter 2", "Your path", "Your notebook"]
  expect summary_on(tab) == ["No switches"] and legend_on(tab) == [reed]

  bo.send(book.reporting(2, ""))
  bo.send(book.reporting(3, finch, sureness: :certain))
  expect summary_on(tab) == ["2 switches"] and line_on(tab) == []
  expect blocks_on(tab) == "2 0 3 . . ."
  expect legend_on(tab) == [reed, finch, "No one"]
  expect tab.texts(css(".legend .tone-2, .legend .tone-0")) == [reed, "No one"]
  for attribute in ["aria-label", "data-tip"] {
    expect [1, 2, 3].map(chapter => tab.attribute(css(step(chapter)), attribute) else "")
      == ["Chapter 1: Tom Reed (very sure)", "Chapter 2: No one", "Chapter 3: Mrs Finch (certain)"]
  }

  heights = tab.bounding_boxes(css(".path i")).map(box => box.height)
  expect heights[2] > heights[0] > heights[1] > 0.0
}
