import /share/casefile { Casefile }
import /share/solution { Solution }
import ./made_up { casefile_of, guess_at }

// Each reader's path has a letter for each report. N is the culprit, and V is innocent.
fn draft(paths: [Str], chapters: Size = 4, revealed: Int? = none) -> DraftFindings {
  guesses = paths.map(path => path.bytes.map(letter => guess_at("NV".bytes.find(letter))))
  file = casefile_of(
    guesses,
    cast_size: 2,
    culprit: 0,
    chapter_count: chapters,
    reveal_chapter: revealed,
  )
  DraftFindings(file)
}

test "each sentence is final, until more are still reading either draft than have finished it" {
  (earlier, later, final, so_far) = each(
    ("VVVN", "VVVV", "The solution holds in both", "the solution holds in both"),
    ("VVNN", "VVVN", "The leak is closed", "the leak is closed"),
    ("NNNV", "VVNN", "A leak has opened", "a leak has opened"),
    (
      "NNNN",
      "VVNN",
      "The leak is 2 chapters closer to the reveal",
      "the leak is 2 chapters closer to the reveal",
    ),
    (
      "VVNN",
      "VNNN",
      "The leak is 1 chapter further from the reveal",
      "the leak is 1 chapter further from the reveal",
    ),
    ("VNNN", "VNNN", "The leak hasn't moved", "the leak hasn't moved"),
  )

  (slow_before, slow_after) = (each(0..=2), each(0..=2))
  said = sentence(
    draft([earlier, "N", "V"][..1 + slow_before]),
    draft([later, "N", "V"][..1 + slow_after]),
  )
  expect said == if slow_before == 2 or slow_after == 2 { "So far, {so_far}" } else { final }
}

test "each leak is measured from its own draft's reveal" {
  expect sentence(draft(["VNNN"]), draft(["VVVNNN"], chapters: 6)) == "The leak hasn't moved"
  expect sentence(draft(["VNNN"]), draft(["VNNN"], revealed: 3))
    == "The leak is 1 chapter closer to the reveal"
  expect sentence(draft(["VNNN"]), draft(["VVNNNN"], chapters: 6))
    == "The leak is 1 chapter further from the reveal"
}

test "it's too early if either draft has no culprit or no finished reader" {
  no_culprit = DraftFindings(Casefile { ..draft(["NNNN"]).file, solution: Solution {} })
  unready = each(no_culprit, draft([]), draft(["NNN", "V"]), draft([], chapters: 0))
  other = each(draft(["NNNN"]), draft(["NNNN", "N", "V"]), unready)
  expect sentence(unready, other) == "Too early to compare"
  expect sentence(other, unready) == "Too early to compare"
}
