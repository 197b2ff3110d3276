// The warnings that authors get when the reveal or a false trail comes before its character.
import random
import test_tabs { BrowserTab, css }
import server/scenarios
import ../share/words { Name }
import ./chapters
import ./fixture { book_with, six_chapter_book, TestDraft }
import ./main { play }
import ./screens { texts_on }

with scenarios, test_tabs

fn warnings_on(tab: BrowserTab) -> List<Text> { texts_on(tab, ".warning") }

// Takes a chapter out, and puts it back so that it has the number `to`.
fn move_chapter(draft: TestDraft, from: Int, to: Int) {
  next = draft.story().chapters.get(if to < from { to - 1 } else { to })?.id
  draft.author.send(Server.chapters.move(draft.id, draft.chapter(from).id, next))
}

test "only the authors are warned when first appearances are put after the reveal and a trail" {
  play(() => {
    draft = six_chapter_book(reveal_chapter: 3)
    draft.lay_trail("Mrs Finch", [2, 4])
    bo = draft.read_by("bo", ["Tom Reed"])
    (solution, findings) = (draft.open_solution(), draft.open_findings())
    draft.set_entrance("Dr Lorne", 5)
    draft.set_entrance("Mrs Finch", 4)
    expected: List<Text> = [
      "The reveal is in chapter 3, but Dr Lorne doesn't appear until chapter 5.",
      "A false trail to Mrs Finch begins in chapter 2, but Mrs Finch doesn't appear until chapter 4.",
    ]

    expect warnings_on(solution) == expected and warnings_on(findings) == expected
    for path in ["/", "/read/{draft.id}", "/books/{draft.id}", "/books/{draft.id}/solution"] {
      tab = bo.open_tab(path)
      expect warnings_on(tab) == [] and tab.count(css(".headline")) == 0
      expect not tab.screen().contains("doesn't appear")
    }

    draft.set_entrance("Dr Lorne", 3)
    expect warnings_on(solution) == expected[1..] and warnings_on(findings) == expected[1..]
    draft.set_entrance("Mrs Finch", 2)
    expect warnings_on(solution) == [] and warnings_on(findings) == []
  })
}

test "moving a trail's chapter ahead of its suspect is warned of, until it's moved back" {
  play(() => {
    draft = six_chapter_book()
    draft.set_entrance("Mrs Finch", 3)
    draft.lay_trail("Mrs Finch", [4])
    tab = draft.open_solution()
    move_chapter(draft, 4, 2)
    expect warnings_on(tab) == [
      "A false trail to Mrs Finch begins in chapter 2, but Mrs Finch doesn't appear until chapter 4.",
    ]
    expect warnings_on(draft.open_findings()) == []  // There are no findings yet.
    move_chapter(draft, 2, 4)
    expect warnings_on(tab) == []
  })
}

test "the longest name fits a phone, in a warning and in the headline" {
  play(() => {
    name = Name.of("W".repeat(100)) else panic("a name may have 100 characters")
    draft = book_with(2, [name, "Vicar"])
    draft.mark_culprit(name, reveal_chapter: 1)
    draft.set_entrance(name, 2)
    draft.read_by("bo", ["Vicar", "Vicar"])
    tab = draft.open_findings()
    tab.resize(390, 800)
    expect not tab.overflows_horizontally(css(each(".warning", ".headline")))
  })
}

// ## Any edits at all

const names: List<Text> = ["Dr Lorne", "Mrs Finch", "Tom Reed"]

// This counts chapters for itself, and calls none of the page's code.
fn expected_warnings(draft: TestDraft) -> List<Text> {
  (outline, marked) = (draft.story(), draft.solution())
  var warnings = List<Text>()
  for character in outline.cast {
    name = character.profile.name
    entrance = outline.chapters.find_where(it => character.profile.enters == it.id) else 0
    too_early = outline.chapters[..entrance]
    but: Text = "but {name} doesn't appear until chapter {entrance + 1}."
    if marked.ending.culprit == character.id
        and too_early.find_where(it => marked.ending.revealed_in == it.id) is some(i) {
      warnings.push("The reveal is in chapter {i + 1}, {but}")
    }

    for trail in marked.trails.filter(it => it.plant.suspect == character.id) {
      if too_early.find_where(it => trail.plant.chapters.has(it.id)) is some(i) {
        warnings.push("A false trail to {name} begins in chapter {i + 1}, {but}")
      }
    }
  }

  warnings.sorted()
}

type Seed = Int where 0 <= it < 6

test "after any edit, both screens warn of just the marks that come too early" (seed: Seed) {
  set_time_limit(5m)
  play(() => {
    var rng = random.new(seed)
    draft = six_chapter_book()
    for name in ["Mrs Finch", "Mrs Finch", "Tom Reed"] {
      draft.lay_trail(name, [4 + rng.below(3), 1 + rng.below(3)])
    }

    // A report would lock its chapter, so the first chapter is never moved.
    draft.read_by("bo", [""])
    (solution, findings) = (draft.open_solution(), draft.open_findings())
    for _ in 0..20 {
      match rng.below(4) {
        0 => move_chapter(draft, 2 + rng.below(5), 2 + rng.below(5))
        1 => draft.mark_culprit("Dr Lorne", reveal_chapter: [none, 1, 2, 3, 4, 5, 6][rng.below(7)])
        else => draft.set_entrance(names[rng.below(3)], 1 + rng.below(6))
      }

      expected = expected_warnings(draft)
      expect warnings_on(solution).sorted() == expected
      expect warnings_on(findings).sorted() == expected
    }
  })
}
