// When a reader solved the book, and when its solution leaks. `named` is whom one reader named
// after each chapter so far, so chapter n is at n - 1, and none is "no one".
import /share/story { CharacterId }

pub spec fn stays_from(named: [CharacterId?], culprit: CharacterId, chapter: Int) -> Bool {
  every i in 0..named.size { i + 1 < chapter or named[i] == culprit }
}

// The first chapter from which they named the culprit without ever switching again.
pub fn settled_at(named: [CharacterId?], culprit: CharacterId) -> Int? {
  claim match result {
    some(first) => 1 <= first <= named.size
      and stays_from(named, culprit, first)
      and every n in 1..first { not stays_from(named, culprit, n) }
    none => every n in 1..=named.size { not stays_from(named, culprit, n) }
  }

  var start = named.size
  while start > 0 and named[start - 1] == culprit { start -= 1 }
  if start < named.size { start + 1 } else { none }
}

// Someone who is still reading may yet switch, so they're at best on track.
pub type Verdict = solved(chapter: Int) | missed | on_track(since: Int) | searching

pub fn verdict(named: [CharacterId?], culprit: CharacterId, chapter_count: Int) -> Verdict {
  claim result.is_final() == (named.size == chapter_count)
  claim result.settled() == settled_at(named, culprit)

  // Finished or not, they've settled exactly if their latest report names the culprit.
  claim (result is :solved(_) | :on_track(_)) == (named.last() == some(some(culprit)))

  // Authors are never told that it was solved by someone who hasn't finished, or who went on to
  // name anyone else.
  claim if result is :solved(chapter) {
    1 <= chapter <= named.size
      and named.size == chapter_count
      and every i in chapter - 1..named.size { named[i] == culprit }
  }

  match (settled_at(named, culprit), named.size == chapter_count) {
    (some(chapter), true) => :solved(chapter)
    (none, true) => :missed
    (some(chapter), false) => :on_track(chapter)
    (none, false) => :searching
  }
}

pub fn Verdict.is_final(self) -> Bool {
  // The claims on `verdict` are worded with this and `settled`, so each has a claim of its own.
  claim result == (self is not :on_track(_) and self is not :searching)

  self is :solved(_) | :missed
}

// The chapter from which they've named the culprit, whether or not they've finished.
pub fn Verdict.settled(self) -> Int? {
  claim match result {
    some(chapter) => self == :solved(chapter) or self == :on_track(chapter)
    none => self is :missed | :searching
  }

  if self is :solved(chapter) | :on_track(chapter) { chapter } else { none }
}

pub fn finished_count(verdicts: [Verdict]) -> Int {
  claim result == verdicts.count(it => it is :solved(_) | :missed)

  verdicts.count(it => it.is_final())
}

// How many readers had solved it by the end of a chapter.
pub fn solved_by(verdicts: [Verdict], chapter: Int) -> Int {
  verdicts.count(it => it is :solved(at) and at <= chapter)
}

spec fn is_out_by(verdicts: [Verdict], chapter: Int) -> Bool {
  solvers = verdicts.count(it => it is :solved(at) and at <= chapter)
  solvers > 0 and 2 * solvers >= verdicts.count(it => it is :solved(_) | :missed)
}

// The first chapter before the reveal by which at least half of the finished readers had solved it.
pub fn leak(verdicts: [Verdict], reveal_chapter: Int) -> Int? {
  claim if result is some(chapter) {
    1 <= chapter < reveal_chapter and is_out_by(verdicts, chapter)
  }

  claim every n in 1..(result else reveal_chapter) { not is_out_by(verdicts, n) }

  needed = max(1, finished_count(verdicts).ceil_div(2))
  for chapter in 1..reveal_chapter {
    if solved_by(verdicts, chapter) >= needed { return chapter }
  }

  none
}
