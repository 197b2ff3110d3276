// Suspicion as flowing bands, with a column for each chapter.
import browser
import ../wording { heading }
import ./bands { Band, chapter_width, full_weight, Measure }
import ./draft_findings { DraftFindings }
import ./labels

// A chapter to point out with a line, such as the reveal.
data Flag { chapter: Int, label: Text }

fn flags(found: DraftFindings) -> List<Flag> {
  reveal_flag = Flag { chapter: found.file.reveal_chapter(), label: "Reveal" }
  chapter = found.leak_chapter else return [reveal_flag]
  [Flag { chapter, label: "Leak" }, reveal_flag]
}

pub view Chart(found: DraftFindings, measure: Measure, selected: Int?, on.select: Int) {
  live stacked = bands.stack(found, measure)
  live count = found.file.chapter_count()
  live height = max(1, found.file.readings.size) * full_weight

  <div class="lane plot-lane">
    <div class="axis" aria-hidden="true">
      <span>{found.file.readings.size.with_noun("reader", "readers")}</span>
      <span>"Half"</span>
      <span>"None"</span>
    </div>
    <div class="plot" class.many={@count > 14} class.very-many={@count > 40}>
      <svg
        viewBox="0 0 {@count * chapter_width} {@height}"
        preserveAspectRatio="none"
        role="img"
        aria-label="Whom readers suspected after each chapter. Choose a chapter for its figures."
      >
        for band in @stacked key band.swatch.suspect {
          <path
            class="band tone-{band.swatch.tone}"
            data-name={band.swatch.name}
            d={band.outline(@height)}
          />
        }
      </svg>
      <BandNames stacked={@stacked} chapter_count={@count} height={@height}/>
      for flag in flags(found) key flag.label {
        <div class="flag" style.left="{percent(2 * flag.chapter - 1, 2 * @count)}%">
          <span>{flag.label}</span>
        </div>
      }
      <div class="chapters">
        for i, chapter in found.file.story.chapters {
          <button
            class="plain"
            aria-label={heading(i + 1, chapter.title)}
            aria-pressed={selected == i + 1}
            on.click={on.select(i + 1)}
          >
            <span class.fifth={(i + 1) % 5 == 0} class.tenth={(i + 1) % 10 == 0}>{i + 1}</span>
          </button>
        }
      </div>
    </div>
  </div>
}

// A name is cut short at this many pixels, or at this share of the drawing's width.
const widest_name = 160.0
const widest_share = 0.3

view BandNames(stacked: List<Band>, chapter_count: Int, height: Int) {
  var pixels_across = 0.0
  var font = ""
  var widths = Map<Text, Int>()
  live names = stacked.map(band => band.swatch.name)
  live across = chapter_count * chapter_width
  live up = height * labels.steps
  live placed = labels.place(stacked, @widths, height)

  fn follow_size(element: HTMLElement) {
    ResizeObserver(_ => {
      @pixels_across = element.get_bounding_client_rect().width

      // The `font` shorthand reads as blank in a contrast theme.
      style = window.get_computed_style(element)
      @font = ["font-weight", "font-size", "font-family"]
        .map(part => style.get_property_value(part))
        .join(" ")
    }).observe(element)
  }

  task measure_names {
    run while @pixels_across > 0.0
    restart on @names, @across, @pixels_across, @font

    pen = OffscreenCanvas(1, 1).get_context("2d") else return
    pen.font = @font
    @widths = Map.of(@names, name => {
      // The en spaces stand for its padding.
      pixels = min(pen.measure_text("\u{2002}{name}\u{2002}").width, widest_name)
      share = min(pixels / @pixels_across, widest_share)
      (copy name, (share * F64(@across)).ceil().to_int() else panic("a share is less than 1"))
    })
  }

  <div class="band-names" aria-hidden="true" on.mount={follow_size(element)}>
    for i, label in @placed key i {
      <div
        style.left="{percent(label.left, @across)}%"
        style.width="{percent(label.right - label.left, @across)}%"
        style.bottom="{percent(label.bottom, @up)}%"
        style.height="{percent(label.top - label.bottom, @up)}%"
      >
        <span class="band-name">{label.name}</span>
      </div>
    }
  </div>
}

fn percent(part: Int, whole: Int) -> F64 { (10_000.0 * F64(part) / F64(whole)).round() / 100.0 }

// A dot for each reader, under the chapter at which they settled on the culprit.
pub view SolvedLane(found: DraftFindings) {
  <div class="lane">
    <span class="lane-name">"Solved it"</span>
    <div class="cells solvers">
      for chapter in 1..=found.file.chapter_count() {
        <div>
          for i, verdict in found.verdicts if verdict.settled() == chapter key i {
            how = if verdict.is_final() {
              "solved it at"
            } else {
              "is still reading, on the culprit since"
            }
            description = "{found.file.readings[i].name} {how} chapter {chapter}"
            <i
              class.final={verdict.is_final()}
              role="img"
              aria-label={description}
              data-tip={description}
            ></i>
          }
        </div>
      }
    </div>
  </div>
}

// A lane for each false trail, with a bar under each of its chapters.
pub view TrailLanes(found: DraftFindings) {
  for trail in found.file.solution.trails.sorted_by(it => it.plant.numbers(found.file.story)) {
    swatch = found.colors.swatch(trail.plant.suspect)
    <div class="lane" aria-hidden="true">
      <span class="lane-name"><span class="wide-only">"Trail to "</span>{swatch.name}</span>
      <div class="cells trail-lane tone-{swatch.tone}">
        for chapter in found.file.story.chapters {
          <i class.planted={trail.plant.chapters.has(chapter.id)}></i>
        }
      </div>
    </div>
  }
}

// Goes around a chart and any lanes that line up with it.
pub view ChartFrame(chapter_count: Int, children: view()) {
  <div class="frame">
    <div class="lanes" style.min-width="{F64(chapter_count) * 0.35 + 5.0}rem">children()</div>
  </div>
}
