// What everyone said after one chapter.
import icons
import /share/casefile { Reading }
import ../layout { IconButton }
import ../sureness_dots { SurenessDots }
import ../wording { heading }
import ./draft_findings { DraftFindings }
import ./legend { Legend, Swatch, SwatchName }

// The readers who named one suspect.
data Camp { swatch: Swatch, readings: List<Reading> }

// The largest comes first.
fn camps_after(found: DraftFindings, chapter: Int) -> List<Camp> {
  reported = found.file.readings.filter(reading => reading.guesses.size >= chapter)
  all = found.colors.swatches.map(swatch => Camp {
    swatch,
    readings: reported.filter(reading => reading.guesses[chapter - 1].suspect() == swatch.suspect),
  })

  all.filter(camp => not camp.readings.is_empty()).sorted_by(camp => -camp.readings.size)
}

pub view ChapterDetail(found: DraftFindings, chapter: Int, on.select: Int) {
  live camps = camps_after(found, chapter)
  live total = @camps.sum(camp => camp.readings.size)

  <div class="chapter-detail" aria-live="polite">
    <div class="title-row">
      <h3>"After {heading(chapter, found.file.story.chapters[chapter - 1].title)}"</h3>
      <IconButton
        icon={icons.chevron_left}
        label="Previous chapter"
        disabled={chapter == 1}
        on.click={on.select(chapter - 1)}
      />
      <IconButton
        icon={icons.chevron_right}
        label="Next chapter"
        disabled={chapter == found.file.chapter_count()}
        on.click={on.select(chapter + 1)}
      />
    </div>
    if @total == 0 {
      <p class="muted">"Nobody has reported on this chapter yet."</p>
    }
    <div class="camps">
      for camp in @camps key camp.swatch.suspect {
        <div class="camp tone-{camp.swatch.tone}">
          <h4>
            <SwatchName swatch={camp.swatch}/> <span class="muted">
              " {camp.readings.size} of {@total}"
            </span>
          </h4>
          <ul>
            for reading in camp.readings {
              <Opinion reading={reading} colors={found.colors} chapter={chapter}/>
            }
          </ul>
        </div>
      }
    </div>
  </div>
}

view Opinion(reading: Reading, colors: Legend, chapter: Int) {
  live guess = reading.guesses[chapter - 1]

  <li>
    <p>
      <strong>{reading.name}</strong>
      if @guess.suspicion is some(suspicion) { <SurenessDots sureness={suspicion.sureness}/> }
    </p>
    if reading.guesses.get(chapter - 2) is some(earlier) and earlier.suspect() != @guess.suspect() {
      <small>"Switched from {colors.swatch(earlier.suspect()).name}"</small>
    }
    if not @guess.note.is_blank() { <q>{@guess.note}</q> }
  </li>
}
