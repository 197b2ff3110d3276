// What a reader's next chapter is called, which has to lead them to the right one on paper.
import calls { Edit }
import test_tabs { BrowserTab, css }
import server/scenarios
import ../share/words { ChapterTitle }
import ./chapters
import ./fixture { book_with, TestDraft, three_suspects }
import ./main { play }

with scenarios, test_tabs

fn book_of(titles: List<ChapterTitle>) -> TestDraft {
  draft = book_with(titles.size, three_suspects)
  for i, chapter in draft.story().chapters {
    _ = draft.author.send(Server.chapters.retitle(draft.id, chapter.id, Edit.of("", titles[i])))
  }

  draft
}

fn ask_to_seal(tab: BrowserTab) {
  for label in ["No one", "Seal my report"] { tab.click(label) }
}

test "a reader is asked for a prologue by its title, and for an untitled chapter by its number" {
  play(() => {
    draft = book_of(["Prologue", "Arrival", "", "The Will"])
    draft.set_entrance("Tom Reed", 2)
    tab = draft.add_reader("bo").open_tab("/")
    expect tab.texts(css(".reading .status")) == ["“Prologue” is next"]
    tab.click("Fog")
    expect tab.texts(css("h2")) == ["Now read “Prologue”"]
    tab.click("I've finished “Prologue”")
    expect tab.texts(css(".report hgroup > *")) == ["Your report on", "Prologue"]
    ask_to_seal(tab)
    expect tab.is_visible("Seal “Prologue”?") and not tab.received_text().contains("Arrival")
    tab.click("Seal it")
    expect tab.is_visible("“Prologue” is sealed.")

    expect tab.is_visible("Now read “Arrival”") and not tab.screen().contains("Tom Reed")
    expect tab.texts(css(".notebook small")) == ["Chapter 1: Prologue"]
    expect tab.attribute(css(".step:first-child"), "aria-label") == "Chapter 1: No one"
    tab.click("I've finished “Arrival”")
    expect tab.is_visible("Tom Reed")
    ask_to_seal(tab)
    tab.click("Seal it")
    expect tab.is_visible("Now read chapter 3")
  })
}

test "chapters that share a title get the same prompt, and only the count differs" {
  play(() => {
    draft = book_of(["Anna", "Anna", "", "", "", ""])
    bo = draft.add_reader("bo")
    for reported in 0..=1 {
      tab = bo.open_tab("/")
      expect tab.texts(css(".reading footer > *")) == ["{reported} of 6 chapters", "“Anna” is next"]
      tab.click("Fog")
      expect tab.texts(css(".progress, .rest h2"))
        == ["{reported} of 6 chapters reported", "Now read “Anna”"]
      bo.send(draft.reporting(reported + 1, ""))
    }
  })
}

// A blank title is no title.
type Titling = titled | untitled | blank

fn title_for(titling: Titling, number: Int) -> ChapterTitle {
  match titling {
    :titled => ["Amber", "Birch", "Cedar"][number - 1]
    :untitled => ""
    :blank => " \u{a0}"
  }
}

// This reads the whole screen, so it also covers any prompt that's added later.
fn expect_to_ask_for(tab: BrowserTab, titles: [ChapterTitle], number: Int) {
  (screen, title) = (tab.screen().lower_ascii(), titles[number - 1])
  expect screen.contains("chapter {number}") == title.is_blank() and not screen.contains("“ ")
  if not title.is_blank() { expect screen.contains(title.lower_ascii()) }
  for later in number + 1..=titles.size {
    expect not screen.contains("chapter {later}")
    expect titles[later - 1].is_blank() or not tab.received_text().contains(titles[later - 1])
  }
}

test "a reader's next chapter has a number only if it has no title, and no later one is named" {
  set_time_limit(5m)
  play(() => {
    titlings = [each(Titling.all), each(Titling.all), each(Titling.all)]
    titles = List.filled_by(titlings.size, i => title_for(titlings[i], i + 1))
    tab = book_of(titles).add_reader("bo").open_tab("/")
    for i, title in titles {
      for target in ["Fog", css(".rest button"), "No one", "Seal my report", "Seal it"] {
        expect_to_ask_for(tab, titles, i + 1)
        tab.click(target)
      }

      sealed: Text = if title.is_blank() { "Chapter {i + 1}" } else { "“{title}”" }
      expect tab.is_visible("{sealed} is sealed.")
      tab.visit("/")
    }
  })
}

test "the longest title fits a phone, wherever a reader is asked for it" {
  play(() => {
    title =
      ChapterTitle.of(each("W".repeat(120), "The Will. ".repeat(11) + "Last Words")) else never
    tab = book_of([title, title]).add_reader("bo").open_tab("/")
    tab.resize(each(320, 390), 800)
    expect tab.is_visible("“{title}” is next")
    for label in ["Fog", "I've finished “{title}”", "No one", "Seal my report", "Seal it"] {
      expect not tab.overflows_horizontally(css("html, main, .card, .shelf a, button, dialog"))
      tab.click(label)
    }

    expect tab.is_visible("“{title}” is sealed.") and tab.is_visible("Chapter 1: {title}")
    expect not tab.overflows_horizontally(css("html, .toasts, .toast, .notebook, .notebook div"))
  })
}

test "a reader who can't report isn't sent their next chapter's title" {
  play(() => {
    draft = book_of(["Prologue", "Arrival"])
    bo = draft.read_by("bo", [""])
    if each(true, false) {
      draft.set_open(false)
    } else {
      second = draft.open_next_draft()
      second.admit(bo)
      second.report_as(bo, [""])
      second.set_open(false)
    }

    tab = bo.open_tab("/")
    tab.click("Fog")
    expect tab.is_visible("Chapter 1: Prologue") and not tab.received_text().contains("Arrival")
  })
}

test "Manuscript says when chapters need titles" {
  play(() => {
    draft = book_of([""])
    tab = draft.author.open_tab("/books/{draft.id}/manuscript")
    advice = "Every chapter needs a title if the paper's numbers differ from the list's."
    expect tab.has_text(css("main"), advice)
  })
}
