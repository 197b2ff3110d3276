// The warnings that authors get when the reveal or a false trail comes before its character.
import random
import test_tabs { BrowserTab, css }
import server/scenarios { wait }
import ../share/words { Name }
import ./chapters
import ./fixture { book_with, six_chapter_book, TestDraft }
import ./main { play }

with scenarios, test_tabs

fn open_solution(book: TestDraft) -> BrowserTab {
  book.author.open_tab("/books/{book.id}/solution")
}

// This waits until the page has heard of every change.
fn warnings_on(tab: BrowserTab) -> List<Text> {
  wait(5s)
  tab.texts(css(".warning"))
}

// Takes a chapter out, and puts it back so that it has the number `to`.
fn move_chapter(book: TestDraft, from: Int, to: Int) {
  next = book.story().chapters.get(if to < from { to - 1 } else { to })?.id
  book.author.send(Server.chapters.move(book.id, book.chapter(from).id, next))
}

test "only the authors are warned when first appearances are put after the reveal and a trail" {
  play(() => {
    book = six_chapter_book(reveal_chapter: 3)
    book.lay_trail("Vicar", [2, 4])
    bo = book.read_by("bo", ["Butler"])
    (solution, findings) = (open_solution(book), book.open_findings())
    book.set_entrance("Niece", 5)
    book.set_entrance("Vicar", 4)
    expected: List<Text> = [
      "The reveal is in chapter 3, but Niece doesn't appear until chapter 5.",
      "A false trail to Vicar begins in chapter 2, but Vicar doesn't appear until chapter 4.",
    ]

    expect warnings_on(solution) == expected and warnings_on(findings) == expected
    for path in ["/", "/read/{book.id}", "/books/{book.id}", "/books/{book.id}/solution"] {
      tab = bo.open_tab(path)
      expect warnings_on(tab) == [] and tab.count(css(".headline")) == 0
      expect not tab.screen().contains("doesn't appear")
    }

    book.set_entrance("Niece", 3)
    expect warnings_on(solution) == expected[1..] and warnings_on(findings) == expected[1..]
    book.set_entrance("Vicar", 2)
    expect warnings_on(solution) == [] and warnings_on(findings) == []
  })
}

test "moving a trail's chapter ahead of its suspect is warned of, until it's moved back" {
  play(() => {
    book = six_chapter_book()
    book.set_entrance("Vicar", 3)
    book.lay_trail("Vicar", [4])
    tab = open_solution(book)
    move_chapter(book, 4, 2)
    expect warnings_on(tab)
      == ["A false trail to Vicar begins in chapter 2, but Vicar doesn't appear until chapter 4."]
    expect warnings_on(book.open_findings()) == []  // There are no findings yet.
    move_chapter(book, 2, 4)
    expect warnings_on(tab) == []
  })
}

test "the longest name fits a phone, in a warning and in the headline" {
  play(() => {
    name = Name.of("W".repeat(100)) else panic("a name may have 100 characters")
    book = book_with(2, [name, "Vicar"])
    book.mark_culprit(name, reveal_chapter: 1)
    book.set_entrance(name, 2)
    book.read_by("bo", ["Vicar", "Vicar"])
    tab = book.open_findings()
    tab.resize(390, 800)
    expect not tab.overflows_horizontally(css(each(".warning", ".headline")))
  })
}

// ## Any edits at all

const names: List<Text> = ["Niece", "Vicar", "Butler"]

// This counts chapters for itself, and calls none of the page's code.
fn expected_warnings(book: TestDraft) -> List<Text> {
  (outline, marked) = (book.story(), book.solution())
  var warnings = List<Text>()
  for character in outline.cast {
    name = character.profile.name
    entrance = outline.chapters.find_where(it => character.profile.enters == it.id) else 0
    too_early = outline.chapters[..entrance]
    but: Text = "but {name} doesn't appear until chapter {entrance + 1}."
    if marked.ending.culprit == character.id
        and too_early.find_where(it => marked.ending.revealed_in == it.id) is some(i) {
      warnings.push("The reveal is in chapter {i + 1}, {but}")
    }

    for trail in marked.trails.filter(it => it.plant.suspect == character.id) {
      if too_early.find_where(it => trail.plant.chapters.has(it.id)) is some(i) {
        warnings.push("A false trail to {name} begins in chapter {i + 1}, {but}")
      }
    }
  }

  warnings.sorted()
}

type Seed = Int where 0 <= it < 6

test "after any edit, both screens warn of just the marks that come too early" (seed: Seed) {
  set_time_limit(5m)
  play(() => {
    var rng = random.new(seed)
    book = six_chapter_book()
    for name in ["Vicar", "Vicar", "Butler"] {
      book.lay_trail(name, [4 + rng.below(3), 1 + rng.below(3)])
    }

    // A report would lock its chapter, so the first chapter is never moved.
    book.read_by("bo", [""])
    (solution, findings) = (open_solution(book), book.open_findings())
    for _ in 0..20 {
      match rng.below(4) {
        0 => move_chapter(book, 2 + rng.below(5), 2 + rng.below(5))
        1 => book.mark_culprit("Niece", reveal_chapter: [none, 1, 2, 3, 4, 5, 6][rng.below(7)])
        else => book.set_entrance(names[rng.below(3)], 1 + rng.below(6))
      }

      expected = expected_warnings(book)
      expect warnings_on(solution).sorted() == expected
      expect warnings_on(findings).sorted() == expected
    }
  })
}
