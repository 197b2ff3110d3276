// Where each band's name goes. A name that has no room is left to the legend.
import ./bands { Band, chapter_width }

// The part of the drawing that's set aside for a name, which chart.css keeps the name inside.
// Distances across are in the drawing's own units, and heights are in `steps` of those.
pub data Label { name: Text, left: Int, right: Int, bottom: Int, top: Int }

pub const steps = 1_000

// A name is this many times shorter than the drawing, on any screen.
const rows = 14

fn Label.overlaps(self, other: Label) -> Bool {
  @left < other.right and other.left < @right and @bottom < other.top and other.bottom < @top
}

// `widths` has how far each name reaches across a drawing that's `height` high.
pub fn place(stacked: [Band], widths: Map<Text, Int>, height: Int) -> List<Label> {
  // Of any two names, one is wholly beside or above the other.
  claim every later, b in result {
    every a in result[..later] {
      a.right <= b.left or b.right <= a.left or a.top <= b.bottom or b.top <= a.bottom
    }
  }

  var placed = List<Label>()

  // The thicker a band is over the whole draft, the sooner it chooses.
  for band in stacked.sorted_by(it => -it.weights.sum()) {
    width = widths.get(band.swatch.name) else continue  // It hasn't been measured yet.
    for label in places_on(band, width, (height * steps).ceil_div(rows)) {
      if placed.any(other => other.overlaps(label)) { continue }
      placed.push(label)
      break
    }
  }

  placed
}

// The places where the band is as thick as the name is tall, all along the name. The first is the
// one that has most of the band straight across it.
fn places_on(band: Band, width: Int, tall: Int) -> List<Label> {
  var found = List<(Int, Label)>()
  for left in 0..=band.weights.size * chapter_width - width by width.ceil_div(10) {
    slices = slices_between(band, left, left + width)
    if slices.any(slice => slice.thickness() < tall) { continue }

    var floor = slices[0].floor, top = slices[0].top
    for slice in slices {
      (floor, top) = (max(floor, slice.floor), min(top, slice.top))
    }

    // Where a band climbs or falls steeply, the ends of its name stick out. On a thin band, that
    // would look like a neighbor's name.
    middle = slice_at(band, left + width / 2)
    if top - floor < tall and middle.thickness() < 3 * tall { continue }

    bottom = ((floor + top - tall) / 2).clamp(middle.floor, middle.top - tall)
    label = Label { name: band.swatch.name, left, right: left + width, bottom, top: bottom + tall }
    found.push((top - floor, label))
  }

  found.sorted_by(((room, _)) => -room).map(((_, label)) => label)
}

// A band's edges at one place across the drawing.
data Slice { floor: Int, top: Int }

fn Slice.thickness(self) -> Int { @top - @floor }

// An edge only turns at the middle of a chapter, so these include its highest and lowest points.
fn slices_between(band: Band, left: Int, right: Int) -> List<Slice> {
  var slices: List<Slice> = [slice_at(band, left), slice_at(band, right)]
  for x in left..right {
    if x % chapter_width == chapter_width / 2 { slices.push(slice_at(band, x)) }
  }

  slices
}

fn slice_at(band: Band, x: Int) -> Slice {
  floor = edge_at(band.floors, x)
  Slice { floor, top: floor + edge_at(band.weights, x) }
}

// How many `steps` of the way to the next chapter's height the curve of `Band.outline` has gone, at
// each unit after a chapter's middle.
const eased = [0, 15, 64, 160, 309, 500, 691, 840, 936, 985]

fn edge_at(heights: [Int], x: Int) -> Int {
  // An edge is level before the first chapter's middle, and after the last one's.
  along = (x - chapter_width / 2).clamp(0, (heights.size - 1) * chapter_width)
  (i, past) = (along / chapter_width, along % chapter_width)
  if past == 0 { return heights[i] * steps }
  heights[i] * steps + (heights[i + 1] - heights[i]) * eased[past]
}
