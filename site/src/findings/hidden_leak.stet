// A reader who has been told who did it may choose "no one", since the case is closed. That counts
// as a switch, so it can hide how early they knew. `named` is as in solving.stet.
import /share/casefile { Casefile }
import /share/story { CharacterId }
import ./draft_findings { DraftFindings }
import ./solving { leak, stays_from, verdict }
import ./tally { verdicts_in }

// From that chapter on they named the culprit, or no one once the reveal had come.
spec fn knew_from(
  named: [CharacterId?],
  culprit: CharacterId,
  chapter: Int,
  reveal_chapter: Int,
) -> Bool {
  every i in 0..named.size {
    i + 1 < chapter or named[i] == culprit or (named[i] is none and i + 1 >= reveal_chapter)
  }
}

// Reads each "no one" at or after the reveal as their previous choice.
fn had_they_kept(named: [CharacterId?], reveal_chapter: Int) -> List<CharacterId?> {
  claim result.size == named.size
  claim every culprit: CharacterId {
    every n in 1..reveal_chapter {
      stays_from(result, culprit, n) == knew_from(named, culprit, n, reveal_chapter)
    }
  }

  var kept = List<CharacterId?>()
  for i, choice in named {
    invariant every culprit: CharacterId {
      every n in 1..reveal_chapter {
        stays_from(kept, culprit, n) == knew_from(named[..i], culprit, n, reveal_chapter)
      }
    }

    kept.push(
      if choice is none and i + 1 >= reveal_chapter and i > 0 { kept[i - 1] } else { choice }
    )
  }

  kept
}

spec fn knowers(file: Casefile, culprit: CharacterId, chapter: Int) -> Int {
  file.readings.count(
    it => it.guesses.size == file.story.chapters.size
      and knew_from(it.named(), culprit, chapter, file.reveal_chapter())
  )
}

// At least half of the finished readers knew from that chapter on.
spec fn was_known_by(file: Casefile, chapter: Int) -> Bool {
  culprit = file.solution.ending.culprit else return false
  count = knowers(file, culprit, chapter)
  count > 0 and 2 * count >= file.readings.count(it => it.guesses.size == file.story.chapters.size)
}

// Where the solution would leak had they kept their suspects, unless it already leaks by then.
pub fn hidden_leak(found: DraftFindings) -> Int? {
  spec shown =
    leak(verdicts_in(found.file), found.file.reveal_chapter()) else found.file.reveal_chapter()
  claim if result is some(chapter) { 1 <= chapter < shown and was_known_by(found.file, chapter) }

  // Authors are never left thinking that the secret lasted, when half of their readers knew it.
  claim every n in 1..(result else shown) { not was_known_by(found.file, n) }

  file = found.file
  (culprit, reveal_chapter) = (try file.solution.ending.culprit, file.reveal_chapter())
  verdicts = file.readings.map(
    it => verdict(had_they_kept(it.named(), reveal_chapter), culprit, file.chapter_count())
  )

  prove verdicts.count(it => it is :solved(_) | :missed)
    == file.readings.count(it => it.guesses.size == file.story.chapters.size)
  prove every n in 1..reveal_chapter {
    verdicts.count(it => it is :solved(at) and at <= n) == knowers(file, culprit, n)
  }

  chapter = try leak(verdicts, reveal_chapter)
  if found.leak_chapter is some(headline) and headline <= chapter { return none }
  chapter
}
