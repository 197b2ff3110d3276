import /share/casefile { Reading }
import /share/guess { Suspicion }
import /share/solution { Ending, Solution }
import /share/story { Character, Profile, Story }

type CastNumber = Int where 0 <= it < 14

fn character_id(number: Int) -> CharacterId { CharacterId("{number}") }

fn casefile_of(answers: [List<(CastNumber, Sureness)?>], culprit: CastNumber?) -> Casefile {
  cast =
    List.filled_by(14, n => Character { id: character_id(n), profile: Profile { name: "{n}" } })
  readings = answers.map(said => Reading {
    reader_id: "",
    name: "",
    guesses: said.map(answer => Guess {
      suspicion: answer.map(((n, sureness)) => Suspicion { suspect: character_id(n), sureness }),
    }),
  })

  ending = Ending { culprit: culprit.map(n => character_id(n)) }
  Casefile { story: Story { cast }, solution: Solution { ending }, readings }
}

test "the bands lie one on another, and hold each report exactly once" (
  answers: List<List<(CastNumber, Sureness)?>>,
  culprit: CastNumber?,
) {
  file = casefile_of(answers, culprit)
  stacked = stack(file, Legend(file), :readers)
  for i in 0..file.chapters_read() {
    var height = 0
    for band in stacked {
      expect band.floors[i] == height
      height += band.weights[i]
    }

    expect height == 5 * answers.count(said => said.size > i)
  }
}

test "by sureness, a report weighs from one fifth to a whole reader, and no one weighs nothing" {
  file = casefile_of([[(3, :guessing), none], [(3, :very), (7, :certain)]], 7)
  stacked = stack(file, Legend(file), :sureness)
  expect stacked.map(band => (band.swatch.name, band.weights)) == [("7", [0, 5]), ("3", [5, 0])]
}

test "a band's outline passes through its heights at the middle of each chapter" {
  swatch = Swatch { suspect: none, name: "", tone: 0 }
  band = Band { swatch, floors: [0, 5], weights: [5, 10] }
  expect band.outline(20) == "M0,15 H5 C10,15 10,5 15,5 H20 L20,15 H15 C10,15 10,20 5,20 H0 Z"
}
