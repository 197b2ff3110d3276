// What authors mark in private in each draft: the culprit, and the false trails.
import json { Json }
import ./story { ChapterId, CharacterId, Story }
import ./words { Caption }

pub const max_trails = 100

// `revealed_in` is the chapter that gives the culprit away on purpose, or none if that's the last
// one.
pub data Ending { culprit: CharacterId? = none, revealed_in: ChapterId? = none }

// Some chapters that are meant to cast suspicion on an innocent character, and the clue they plant.
pub data Plant { suspect: CharacterId, chapters: List<ChapterId>, clue: Caption = "" }

pub data Trail { key id: Text, plant: Plant }

pub data Solution { ending: Ending = Ending {}, trails: List<Trail> = [] }
  where trails.all(trail => ending.culprit != trail.plant.suspect)

// Authors are sent the whole saved row.
pub Solution is Json

pub fn Solution.uses_chapter(self, id: ChapterId) -> Bool {
  @ending.revealed_in == id or @trails.any(trail => trail.plant.chapters.has(id))
}

pub fn Solution.uses_character(self, id: CharacterId) -> Bool {
  @ending.culprit == id or @trails.any(trail => trail.plant.suspect == id)
}

// The numbers of its chapters, in the draft's order.
pub fn Plant.numbers(self, outline: Story) -> List<Int> {
  claim every n in result {
    any id in @chapters { outline.number_of(id) == n }
  }

  claim every id in @chapters {
    if outline.number_of(id) is some(n) { result.has(n) }
  }

  claim every i in 1..result.size { result[i - 1] <= result[i] }

  @chapters.filter_map(id => outline.number_of(id)).sorted()
}
