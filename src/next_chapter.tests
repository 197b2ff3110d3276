// What a reader's next chapter is called, which has to lead them to the right one on paper.
import calls { Edit }
import test_tabs { BrowserTab, css }
import server/scenarios
import ../share/words { ChapterTitle }
import ./chapters
import ./fixture { book_with, TestBook }
import ./main { play }

with scenarios, test_tabs

fn book_of(titles: List<ChapterTitle>) -> TestBook {
  book = book_with(titles.size, ["Dr Lorne", "Mrs Finch", "Tom Reed"])
  for i, chapter in book.story().chapters {
    _ = book.author.send(Server.chapters.retitle(book.id, chapter.id, Edit.of("", titles[i])))
  }

  book
}

fn ask_to_seal(tab: BrowserTab) {
  for label in ["No one", "Seal my report"] { tab.click(label) }
}

test "a reader is asked for a prologue by its title, and for an untitled chapter by its number" {
  play(() => {
    book = book_of(["Prologue", "Arrival", "", "The Will"])
    book.set_entrance("Tom Reed", 2)
    tab = book.add_reader("bo").open_tab("/")
    expect tab.texts(css(".reading .status")) == ["“Prologue” is next"]
    tab.click("Fog")
    expect tab.texts(css("h2")) == ["Now read “Prologue”"]
    tab.click("I've finished “Prologue”")
    expect tab.texts(css(".report hgroup > *")) == ["Your report on", "Prologue"]
    ask_to_seal(tab)
    expect tab.is_visible("Seal “Prologue”?") and not tab.received_text().contains("Arrival")
    tab.click("Seal it")
    expect tab.is_visible("“Prologue” is sealed.")

    expect tab.is_visible("Now read “Arrival”") and not tab.screen().contains("Tom Reed")
    expect tab.texts(css(".notebook small")) == ["Chapter 1: Prologue"]
    expect tab.attribute(css(".step:first-child"), "aria-label") == "Chapter 1: No one"
    tab.click("I've finished “Arrival”")
    expect tab.is_visible("Tom Reed")
    ask_to_seal(tab)
    tab.click("Seal it")
    expect tab.is_visible("Now read chapter 3")
  })
}

test "the longest title fits a phone, wherever a reader is asked for it" {
  play(() => {
    title =
      ChapterTitle.of(each("W".repeat(120), "The Will. ".repeat(11) + "Last Words")) else never
    tab = book_of([title, title]).add_reader("bo").open_tab("/")
    tab.resize(each(320, 390), 800)
    expect tab.is_visible("“{title}” is next")
    for label in ["Fog", "I've finished “{title}”", "No one", "Seal my report", "Seal it"] {
      expect not tab.overflows_horizontally(css("html, main, .card, .shelf a, button, dialog"))
      tab.click(label)
    }

    toast = css("*", text: "“{title}” is sealed.")
    expect tab.is_visible(toast) and not tab.overflows_horizontally(toast)
    expect not tab.overflows_horizontally(css("html"))
  })
}

test "Manuscript says when chapters need titles" {
  play(() => {
    book = book_of([""])
    tab = book.author.open_tab("/books/{book.id}/manuscript")
    advice = "Every chapter needs a title if the paper's numbers differ from the list's."
    expect tab.has_text(css("main"), advice)
  })
}
