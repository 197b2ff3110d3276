// One reader's guesses, as a block for each chapter.
import /share/guess { Guess }
import ./legend { Legend }

// Going to "no one" or away from it is a switch, and growing surer isn't.
pub fn switches(guesses: [Guess]) -> Int {
  claim result == range_list(1, guesses.size).count(i => {
    guesses[i].suspicion?.suspect != guesses[i - 1].suspicion?.suspect
  })

  var count = 0
  for i in 1..guesses.size {
    if guesses[i].suspect() != guesses[i - 1].suspect() { count += 1 }
  }

  count
}

// A line runs under the blocks from chapter `settled`. If it `wraps`, a long book takes more rows
// in place of thinner blocks.
pub view Path(
  guesses: List<Guess>,
  colors: Legend,
  chapter_count: Int,
  settled: Int?,
  wraps: Bool = false,
) {
  <span class="path" class.wraps={wraps}>
    for i in 0..chapter_count {
      if guesses.get(i) is some(guess) {
        swatch = colors.swatch(guess.suspect())
        description = describe(i + 1, swatch.name, guess)
        <span
          class="step tone-{swatch.tone}"
          class.settled={settled is some(chapter) and chapter <= i + 1}
          role="img"
          aria-label={description}
          data-tip={description}
        >
          <i style.height="{25 + 15 * (guess.suspicion?.sureness.level else 0)}%"></i>
        </span>
      } else {
        <span class="step unread"></span>
      }
    }
  </span>
}

fn describe(chapter: Int, name: Str, guess: Guess) -> Text {
  suspicion = guess.suspicion else return "Chapter {chapter}: {name}"
  "Chapter {chapter}: {name} ({suspicion.sureness.label.lower_ascii()})"
}
