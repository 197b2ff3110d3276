// What a false trail did to one reader. `named` is as in solving.stet.
import /share/story { CharacterId }

pub type Effect =
  | won_over(chapter: Int)  // They switched to its suspect at this chapter of the trail.
  | suspected_already
  | unmoved
  | partway
  | not_reached

spec fn suspects(named: [CharacterId?], suspect: CharacterId, chapter: Int) -> Bool {
  any i in 0..named.size { i + 1 == chapter and named[i] == suspect }
}

// `chapters` are the numbers of the trail's chapters.
pub fn effect(named: [CharacterId?], suspect: CharacterId, chapters: [Int]) -> Effect {
  claim (result is :won_over(_)) == any n in chapters {
    suspects(named, suspect, n) and not suspects(named, suspect, n - 1)
  }

  claim if result is :won_over(n) {
    chapters.has(n) and suspects(named, suspect, n) and not suspects(named, suspect, n - 1)
  }

  // A reader who fell for it is never said to have resisted, and nor is one who is still on it.
  claim if result is :unmoved {
    every n in chapters { n <= named.size and not suspects(named, suspect, n) }
  }

  claim (result is :not_reached) == every n in chapters { n > named.size }

  for n in chapters {
    if names_at(named, n, suspect) and not names_at(named, n - 1, suspect) { return :won_over(n) }
  }

  if chapters.any(n => names_at(named, n, suspect)) { return :suspected_already }
  if chapters.all(n => n > named.size) { return :not_reached }
  if chapters.all(n => n <= named.size) { :unmoved } else { :partway }
}

pub fn names_at(named: [CharacterId?], chapter: Int, suspect: CharacterId) -> Bool {
  1 <= chapter <= named.size and named[chapter - 1] == suspect
}

// For how many chapters in a row they named the suspect, starting with this one.
pub fn held_for(named: [CharacterId?], suspect: CharacterId, chapter: Int) -> Int {
  var count = 0
  while names_at(named, chapter + count, suspect) { count += 1 }
  count
}
