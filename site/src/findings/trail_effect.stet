// What a false trail did to one reader. `named` is as in solving.stet.
import /share/story { CharacterId }

pub type Effect =
  | won_over(chapter: Int)  // The first chapter of the trail at which they switched to its suspect.
  | suspected_already  // They named its suspect during it, but had switched at another chapter.
  | unmoved
  | partway
  | not_reached

spec fn suspects(named: [CharacterId?], suspect: CharacterId, chapter: Int) -> Bool {
  any i in 0..named.size { i + 1 == chapter and named[i] == suspect }
}

spec fn switches_to(named: [CharacterId?], suspect: CharacterId, chapter: Int) -> Bool {
  suspects(named, suspect, chapter) and not suspects(named, suspect, chapter - 1)
}

// `chapters` are the numbers of the trail's chapters, in any order.
pub fn effect(named: [CharacterId?], suspect: CharacterId, chapters: [Int]) -> Effect {
  spec has_switched = any n in chapters { switches_to(named, suspect, n) }
  spec has_suspected = any n in chapters { suspects(named, suspect, n) }
  spec has_begun = any n in chapters { n <= named.size }
  spec has_more = any n in chapters { n > named.size }
  claim (result is :won_over(_)) == has_switched
  claim if result is :won_over(first) {
    chapters.has(first)
      and switches_to(named, suspect, first)
      and every n in chapters { n >= first or not switches_to(named, suspect, n) }
  }

  claim (result is :suspected_already) == (has_suspected and not has_switched)
  claim (result is :unmoved) == (has_begun and not has_more and not has_suspected)
  claim (result is :partway) == (has_begun and has_more and not has_suspected)
  claim (result is :not_reached) == not has_begun

  // A reader who fell for it is never said to have resisted, and nor is one who is still on it.
  claim if result is :unmoved {
    every n in chapters { n <= named.size and not suspects(named, suspect, n) }
  }

  switches =
    chapters.filter(n => names_at(named, n, suspect) and not names_at(named, n - 1, suspect))
  if switches.min() is some(first) { return :won_over(first) }
  if chapters.any(n => names_at(named, n, suspect)) { return :suspected_already }
  if chapters.all(n => n > named.size) { return :not_reached }
  if chapters.all(n => n <= named.size) { :unmoved } else { :partway }
}

pub fn names_at(named: [CharacterId?], chapter: Int, suspect: CharacterId) -> Bool {
  claim result == suspects(named, suspect, chapter)

  1 <= chapter <= named.size and named[chapter - 1] == suspect
}

// For how many chapters in a row they named the suspect, starting with this one.
pub fn held_for(named: [CharacterId?], suspect: CharacterId, chapter: Int) -> Int {
  claim result >= 0 and not suspects(named, suspect, chapter + result)
  claim every n in chapter..chapter + result { suspects(named, suspect, n) }

  var count = 0
  while names_at(named, chapter + count, suspect) { count += 1 }
  count
}
