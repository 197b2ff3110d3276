import ./legend { Swatch }

// The drawing is 70 high, so a name is 5 tall.
fn names_on(stacked: [Band], width: Int) -> List<Label> {
  place(stacked, Map.of(stacked, band => (copy band.swatch.name, width)), 70)
}

fn band(name: Text, floors: List<Int>, weights: List<Int>) -> Band {
  Band { swatch: Swatch { suspect: none, name, tone: 2 }, floors, weights }
}

test "a name goes in the middle of its band, where that has most room" {
  // The first chapter is thickest, but has narrowed to 15 by the end of the name.
  expect names_on([band("Vicar", [10, 10, 10, 10, 10], [30, 0, 25, 25, 5])], 10)
    == [Label { name: "Vicar", left: 25, right: 35, bottom: 20_000, top: 25_000 }]
}

test "a name needs a band that's as thick as it's tall, and as long as it's wide" {
  expect names_on([band("Vicar", [0, 0], [5, 5])], 20).size == 1
  expect names_on([band("Vicar", [0, 0], [5, 4])], 20) == []
  expect names_on([band("Vicar", [0, 0], [70, 70])], 21) == []
}

test "only a thick band's name may stick out where the band climbs" {
  expect names_on([band("Vicar", [0, 30], [14, 14])], 20) == []
  expect names_on([band("Vicar", [0, 30], [15, 15])], 20).size == 1
}

test "where two names want the same room, the thicker band keeps its own" {
  // The thick band climbs, so the end of its name is over the last chapter of the thin one.
  thin = band("Thin", [0, 10, 20], [0, 0, 5])
  thick = band("Thick", [0, 10, 25], [20, 20, 20])
  widths = Map.of([("Thin", 5), ("Thick", 30)], ((name, width)) => (Text(name), width))
  expect place([thin], widths, 70).size == 1
  expect place([thin, thick], widths, 70).map(label => label.name) == ["Thick"]
}
