import ./made_up { casefile_of, guess_at }

type CastNumber = Int where 0 <= it < 14

test "the bands lie one on another, and hold each report exactly once" (
  answers: List<List<(CastNumber, Sureness)?>>,
  culprit: CastNumber?,
) {
  paths = answers.map(said => said.map(answer => match answer {
    some((suspect, sureness)) => guess_at(suspect, sureness: sureness)
    none => guess_at(none)
  }))

  file = casefile_of(paths, cast_size: 14, culprit: culprit)
  stacked = stack(DraftFindings(file), :readers)
  for i in 0..file.chapters_read() {
    var height = 0
    for band in stacked {
      expect band.floors[i] == height
      height += band.weights[i]
    }

    expect height == 5 * answers.count(said => said.size > i)
  }
}

test "by sureness, a report weighs from one fifth to a whole reader, and no one weighs nothing" {
  paths: List<List<Guess>> = [
    [guess_at(3, sureness: :guessing), guess_at(none)],
    [guess_at(3, sureness: :very), guess_at(7, sureness: :certain)],
  ]

  file = casefile_of(paths, cast_size: 14, culprit: 7)
  stacked = stack(DraftFindings(file), :sureness)
  expect stacked.map(band => (band.swatch.name, band.weights)) == [("7", [0, 5]), ("3", [5, 0])]
}

test "a band's outline passes through its heights at the middle of each chapter" {
  swatch = Swatch { suspect: none, name: "", tone: 0 }
  band = Band { swatch, floors: [0, 5], weights: [5, 10] }
  expect band.outline(20) == "M0,15 H5 C10,15 10,5 15,5 H20 L20,15 H15 C10,15 10,20 5,20 H0 Z"
}
