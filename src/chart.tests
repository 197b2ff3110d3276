// Whether the bands can be read when a book has a novel's cast.
import random
import test_tabs { BrowserTab, css }
import server/scenarios
import ../share/guess { Sureness }
import ../share/words { Name }
import ./fixture { book_with, TestBook }
import ./main { play }

with scenarios, test_tabs

const cast: List<Name> = [
  "Niece", "Vicar", "Butler", "Colonel Pryce", "Edith Marsh", "Tom Rudd", "Mrs Hale", "Dr Lorne",
  "Lady Wilhelmina Montague-Wemyss", "Cook", "Inspector Gale", "Jo", "Miss Amory", "The Stranger",
]

// Each of 14 readers starts on a different character, and then switches at random for 28 chapters.
fn novel() -> TestBook {
  var rng = random.new(1)
  book = book_with(28, cast)
  book.mark_culprit("Niece")
  for i, first in cast {
    reader = book.add_reader("reader{i}")
    var suspect = copy first
    for number in 1..=28 {
      reader.send(book.reporting(number, suspect, sureness: Sureness.all[rng.below(5)]))
      if rng.below(2) == 0 { suspect = cast[rng.below(cast.size)] }
    }
  }

  book
}

fn tone_of(tab: BrowserTab, target: Str) -> Text {
  classes = tab.attribute(target, "class") else ""
  classes.words().list().first_where(it => it.starts_with("tone-")) else panic("it has no tone")
}

test "each of 14 suspects has their own color, in the legend, the bands and the paths" {
  set_time_limit(5m)
  play(() => {
    tab = novel().open_findings()
    expect tab.texts(css(".legend .swatch")) == cast.map(name => Text(name))
    tones = cast.map(name => tone_of(tab, css(".legend .swatch", text: name)))
    expect Set.of(tones).size == 14
    for i, name in cast {
      expect tone_of(tab, css(".band[data-name='{name}']")) == tones[i]
      expect tone_of(tab, css(".step[aria-label^='Chapter 1: {name} (']")) == tones[i]
    }
  })
}
