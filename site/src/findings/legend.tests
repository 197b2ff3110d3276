// These judge the colors that style.css really gives the legend's tones, by day and by night.
import colors
import /share/guess { Guess, Suspicion }
import ./made_up { casefile_of, guess_at }

const style_sheet: [u8] = embed "../../style.css"

// A place in Oklab, where colors that are further apart look less alike. The eye can just tell two
// that are 0.02 apart, if they're side by side.
data Shade { lightness: F64, a: F64, b: F64 }

const clearly_different = 0.08

fn Shade.distance(self, other: Shade) -> F64 {
  (lightness, a, b) = (@lightness - other.lightness, @a - other.a, @b - other.b)
  (lightness * lightness + a * a + b * b).sqrt()
}

fn Shade.is_gray(self) -> Bool { @distance(Shade { ..self, a: 0.0, b: 0.0 }) < 0.04 }

// A strong color whose hue is between crimson and scarlet, and that's too dark to be pink.
fn Shade.is_red(self) -> Bool { @a > 0.1 and 0.0 < @b < 0.9 * @a and @lightness < 0.7 }

// A tone's line has one color, or a light one and then a dark one.
fn shade_of(swatch: Swatch, is_dark: Bool) -> Shade {
  line = style_sheet.utf8_lossy().lines().first_where(it => it.starts_with(".tone-{swatch.tone} "))
    else panic("style.css has no tone {swatch.tone}")
  parts = line.split('#').list()
  digits = parts[if is_dark { parts.size - 1 } else { 1 }][..6]
  (lightness, a, b) = (colors.parse("#{digits}") else panic("not a color: {line}")).to_oklab()
  Shade { lightness, a, b }
}

// One reader names no one, the culprit and each innocent suspect. Every other character is an
// extra, whom nobody suspects, and who mustn't use up a color.
test "no two of up to 30 innocent suspects look alike, and none is red or gray" {
  (innocents, is_dark) = (each(0..=30), each(false, true))
  path = List.filled_by(innocents + 1, n => guess_at(2 * n)) + [guess_at(none)]
  file = casefile_of([path], cast_size: 2 * innocents + 2, culprit: 2 * (innocents / 2))
  swatches = Legend(file).swatches
  expect swatches.size == innocents + 2
  shades = swatches.map(swatch => shade_of(swatch, is_dark))
  for i, shade in shades {
    expect shade.is_red() == swatches[i].is_culprit
    expect shade.is_gray() == (swatches[i].suspect is none)
    for earlier in shades[..i] { expect shade.distance(earlier) >= clearly_different }
  }
}

type Suspect = Int where 0 <= it < 30

fn naming_all_but(left_out: [Suspect]) -> List<Guess> {
  List.filled_by(30, n => n).filter(n => not left_out.any(it => it == n)).map(n => guess_at(n))
}

// Those of the 30 who aren't `left_out` of one draft come up in it, and so may the other's culprit.
test "two drafts give up to 30 innocent suspects one color each" (
  left_out: (List<Suspect>, List<Suspect>),
  culprits: (Suspect?, Suspect?),
) {
  earlier = casefile_of([naming_all_but(left_out.0)], cast_size: 32, culprit: culprits.0 else 30)
  later = casefile_of([naming_all_but(left_out.1)], cast_size: 32, culprit: culprits.1 else 31)
  legends = [Legend(earlier), Legend(later, beside: earlier)]
  expect legends[1].swatches.map(it => it.suspect) == Legend(later).swatches.map(it => it.suspect)
  swatches = legends[0].swatches + legends[1].swatches
  for one in swatches {
    expect (one.tone == culprit_tone) == one.is_culprit
    for other in swatches {
      if one.is_culprit or other.is_culprit { continue }
      expect (one.tone == other.tone) == (one.suspect == other.suspect)
    }
  }
}

// Everyone has one name, as characters who were saved long ago may. Each is named twice.
test "a reader's own legend has each suspect once, in a color that's neither red nor gray" {
  (count, is_dark) = (each(1, 30, 100), each(false, true))
  suspects = List.filled_by(count, n => some(CharacterId("{count - n}")))
  entries = ([none] + suspects + suspects.reversed()).map(suspect => Entry {
    number: 1,
    title: "",
    guess: Guess { suspicion: suspect.map(id => Suspicion { suspect: id, sureness: :hunch }) },
    suspect_name: suspect.map(_ => "Twin"),
  })

  swatches = Legend.of_notebook(entries).swatches
  expect swatches.map(it => it.suspect) == suspects + [none]
  shades = swatches.map(swatch => shade_of(swatch, is_dark))
  for i, shade in shades {
    expect not shade.is_red() and not swatches[i].is_culprit
    expect shade.is_gray() == (i == count)
    if i >= 30 { continue }
    for earlier in shades[..i] { expect shade.distance(earlier) >= clearly_different }
  }
}
