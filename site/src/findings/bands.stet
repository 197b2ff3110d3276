// The shapes of the flowing bands. There's one for each suspect, stacked in the legend's order.
import /share/casefile { Casefile, Reading }
import /share/guess { Guess, Sureness }
import /share/story { CharacterId }
import ./draft_findings { DraftFindings }
import ./legend { Swatch }

pub table Measure | label: Str {
  readers         | "Readers"
  sureness        | "Weighted by sureness"
}

// Heights are in fifths of a reader, so that a reader who is certain counts in full either way.
pub const full_weight = Sureness.certain.level

// A chapter's width in the drawing's own units.
pub const chapter_width = 10

// Each list has an item for every chapter that anyone has reported on.
pub data Band { swatch: Swatch, floors: List<Int>, weights: List<Int> }

fn weight(guess: Guess, measure: Measure) -> Int {
  match measure {
    :readers => full_weight
    :sureness => guess.suspicion?.sureness.level else 0
  }
}

// What one reader adds to a suspect's band at chapter i + 1.
spec fn weight_at(reading: Reading, i: Int, suspect: CharacterId?, measure: Measure) -> Int {
  guess = reading.guesses.get(i) else return 0
  if guess.suspicion?.suspect != suspect { return 0 }
  if measure is :readers { 5 } else { guess.suspicion?.sureness.level else 0 }
}

fn weights_of(file: Casefile, suspect: CharacterId?, measure: Measure) -> List<Int> {
  claim every reading in file.readings { reading.guesses.size <= result.size }
  claim every i, total in result {
    total == file.readings.sum(reading => weight_at(reading, i, suspect, measure))
  }

  var weights = List.filled(file.chapters_read(), 0)
  for reading in file.readings {
    for i, guess in reading.guesses {
      if guess.suspect() == suspect { weights[i] += weight(guess, measure) }
    }
  }

  weights
}

pub fn stack(found: DraftFindings, measure: Measure) -> List<Band> {
  var floors = List.filled(found.file.chapters_read(), 0), stacked = List<Band>()
  for swatch in found.colors.swatches {
    weights = weights_of(found.file, swatch.suspect, measure)
    if weights.all(it => it == 0) { continue }
    stacked.push(Band { swatch, floors, weights })
    for i, added in weights { floors[i] += added }
  }

  stacked
}

// An SVG path, in a drawing that's `height` high. It goes along the top and back along the floor.
pub fn Band.outline(self, height: Int) -> Text {
  tops = List.filled_by(@floors.size, i => height - @floors[i] - @weights[i])
  floors = @floors.map(floor => height - floor).reversed()
  width = tops.size * chapter_width
  "M{edge(tops, 0, chapter_width)} L{edge(floors, width, -chapter_width)} Z"
}

// A curve that's level at the middle of each chapter, so it never overshoots a true value.
fn edge(heights: [Int], start: Int, step: Int) -> Text {
  var path: Text = "{start},{heights[0]} H{start + step / 2}"
  for i in 1..heights.size {
    boundary = start + i * step
    path.add(
      " C{boundary},{heights[i - 1]} {boundary},{heights[i]} {boundary + step / 2},{heights[i]}"
    )
  }

  "{path} H{start + heights.size * step}"
}
