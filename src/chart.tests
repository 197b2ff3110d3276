// Whether the bands can be read when a book has a novel's cast.
import random
import test_tabs { BrowserTab, css, open_tab }
import unicode
import server/scenarios { wait }
import ../share/guess { Sureness }
import ../share/words { Name }
import ./fixture { book_with, TestDraft }
import ./main { play }

with scenarios, test_tabs

const cast: List<Name> = [
  "Niece", "Vicar", "Butler", "Colonel Pryce", "Edith Marsh", "Tom Rudd", "Mrs Hale", "Dr Lorne",
  "Lady Wilhelmina Montague-Wemyss", "Cook", "Inspector Gale", "Jo", "Miss Amory", "The Stranger",
]

// Each reader starts on a different one of the first `suspects` characters, as far as they go
// round, and then switches at random.
fn made_up_book(seed: Int, chapter_count: Size, readers: Int, suspects: Int) -> TestDraft {
  var rng = random.new(seed)
  draft = book_with(chapter_count, cast)
  draft.mark_culprit("Niece")
  for i in 0..readers {
    reader = draft.add_reader("reader{i}")
    var suspect = cast[i % suspects]
    for number in 1..=chapter_count {
      reader.send(draft.reporting(number, suspect, sureness: Sureness.all[rng.below(5)]))
      if rng.below(2) == 0 { suspect = cast[rng.below(suspects)] }
    }
  }

  draft
}

fn novel() -> TestDraft {
  made_up_book(1, chapter_count: 28, readers: 14, suspects: 14)
}

fn tone_of(tab: BrowserTab, target: Str) -> Text {
  classes = tab.attribute(target, "class") else ""
  classes.words().list().first_where(it => it.starts_with("tone-")) else panic("it has no tone")
}

test "each of 14 suspects has their own color, in the legend, the bands and the paths" {
  set_time_limit(5m)
  play(() => {
    tab = novel().open_findings()
    expect tab.texts(css(".legend .swatch")) == cast.map(name => Text(name))
    tones = cast.map(name => tone_of(tab, css(".legend .swatch", text: name)))
    expect Set.of(tones).size == 14
    for i, name in cast {
      expect tone_of(tab, css(".band[data-name='{name}']")) == tones[i]
      expect tone_of(tab, css(".step[aria-label^='Chapter 1: {name} (']")) == tones[i]
    }
  })
}

// ## The names on the bands

// How thick a band is drawn at one place across the window, in pixels.
data Slice { x: F64, top: F64, bottom: F64 }

// Follows each curve of the band's path, which goes along its top and then back along its floor.
fn slices_of(tab: BrowserTab, name: Str) -> List<Slice> {
  plot = tab.bounding_box(css(".plot svg"))
  view_box = numbers_in(tab.attribute(css(".plot svg"), "viewBox") else "")
  (across, down) = (plot.width / view_box[2], plot.height / view_box[3])
  path = tab.attribute(css(".band[data-name='{name}']"), "d") else ""
  edges = path.split('L').list().map(edge => points_along(edge))
  (tops, floors) = (edges[0], edges[1].reversed())
  List.filled_by(tops.size, i => Slice {
    x: plot.x + across * tops[i].0,
    top: plot.y + down * tops[i].1,
    bottom: plot.y + down * floors[i].1,
  })
}

fn numbers_in(text: Str) -> List<F64> {
  unicode.split_where(text, c => not c.is_digit()).filter_map(digits => digits.to_float())
}

fn points_along(edge: Str) -> List<(F64, F64)> {
  steps = edge.replace("C", "|").replace("H", "|").split('|').list().map(step => numbers_in(step))
  var x = steps[0][0], y = steps[0][1], points = List<(F64, F64)>()
  for step in steps[1..] {
    curve: List<F64> = if step.size == 1 { [x, y, step[0], y, step[0], y] } else { step }
    for n in 0..=100 {
      t = F64(n) / 100.0
      points.push(
        (bezier(x, curve[0], curve[2], curve[4], t), bezier(y, curve[1], curve[3], curve[5], t))
      )
    }

    (x, y) = (curve[4], curve[5])
  }

  points
}

fn bezier(a: F64, b: F64, c: F64, d: F64, t: F64) -> F64 {
  s = 1.0 - t
  s * s * s * a + 3.0 * s * s * t * b + 3.0 * s * t * t * c + t * t * t * d
}

// Checks each name where the browser has put it, and returns those that show.
fn checked_names(tab: BrowserTab) -> List<Text> {
  wait(1s)
  names = tab.texts(css(".band-name"))
  if names.is_empty() { return [] }
  boxes = tab.bounding_boxes(css(".band-name"))
  for i, box in boxes {
    expect not boxes[..i].any(earlier => earlier.overlaps(box))
    under = slices_of(tab, names[i]).filter(slice => box.x <= slice.x <= box.x + box.width)
    for slice in under { expect box.height <= slice.bottom - slice.top }

    middle = under.min_by(slice => (slice.x - box.x - box.width / 2.0).abs().to_int() else 0)
    expect middle is some(slice) and slice.top <= box.y + box.height / 2.0 <= slice.bottom
  }

  names
}

test "no name on a novel's bands overlaps another, or is taller than its band where it stands" {
  set_time_limit(5m)
  play(() => {
    tab = novel().open_findings()
    for width in [1280, 390] {
      tab.resize(width, 900)
      for measure in ["Readers", "Weighted by sureness"] {
        tab.click(measure)
        names = checked_names(tab)
        if width == 1280 { expect not names.is_empty() }
        expect tab.count(css(".legend li")) == 14
      }
    }
  })
}

test "names fit their bands in short books and long ones, in a window of any width" {
  set_time_limit(5m)
  play(() => {
    (chapter_count, (readers, suspects)) = (each(1, 3, 12, 45), each((3, 4), (12, 6), (14, 14)))
    tab = made_up_book(chapter_count + readers, chapter_count, readers, suspects).open_findings()
    for width in [1920, 1280, 780, 600, 390, 320] {
      tab.resize(width, 900)
      for measure in ["Readers", "Weighted by sureness"] {
        tab.click(measure)
        names = checked_names(tab)
        if width >= 1280 and measure == "Readers" { expect not names.is_empty() }
      }
    }
  })
}

test "the example's names fit too, on the front page and on its own" {
  play(() => {
    tab = open_tab(each("/", "/example"))
    for width in [1280, 390] {
      tab.resize(width, 900)
      names = checked_names(tab)
      for thickest in ["Dr Lorne", "Tom Rudd", "Colonel Pryce"] { expect names.has(thickest) }
    }
  })
}
