// All that the reports on one draft show.
import /share/casefile { Casefile }
import ../warnings { Warnings }
import ./bands { Measure }
import ./chapter_detail { ChapterDetail }
import ./chart { Chart, ChartFrame, SolvedLane, TrailLanes }
import ./draft_findings { DraftFindings }
import ./headline { Headline }
import ./legend { LegendList }
import ./reader_table { ReaderTable }
import ./trail_cards { TrailCards }

pub view Findings(file: Casefile) {
  live found = DraftFindings(file)
  var measure = Measure.readers

  <Warnings outline={file.story} marked={file.solution}/>
  <Headline found={@found}/>
  <SuspicionCard found={@found} measure={edit @measure}/>
  <TrailCards found={@found}/>
  <ReaderTable found={@found}/>
}

// Unless it `opens_at_a_chapter`, it only shows who said what once a chapter is chosen.
pub view SuspicionCard(
  title: Str = "Suspicion, chapter by chapter",
  found: DraftFindings,
  edit measure: Measure,
  opens_at_a_chapter: Bool = true,
) {
  var chosen: Int? = none
  live count = found.file.chapter_count()
  live chapter = min(@chosen else found.leak_chapter else found.file.chapters_read(), @count)
  live shows_chapter = opens_at_a_chapter or @chosen is not none

  <section class="card stack">
    <div class="row">
      <hgroup>
        <h2>{title}</h2>
        <p>
          if @measure is :sureness {
            "A certain reader counts in full, and a wild guess counts for a fifth."
          } else {
            "Choose a chapter to see who said what, and why."
          }
        </p>
      </hgroup>
      <div class="segmented end" role="group" aria-label="What a band's thickness shows">
        for choice in Measure.all {
          <button aria-pressed={@measure == choice} on.click={@measure = choice}>
            {choice.label}
          </button>
        }
      </div>
    </div>
    <ChartFrame chapter_count={@count}>
      <Chart
        found={found}
        measure={@measure}
        selected={if @shows_chapter { @chapter } else { none }}
        on.select={@chosen = value}
      />
      if not found.verdicts.is_empty() { <SolvedLane found={found}/> }
      <TrailLanes found={found}/>
    </ChartFrame>
    <LegendList colors={found.colors}/>
    if @shows_chapter {
      <ChapterDetail found={found} chapter={@chapter} on.select={@chosen = value}/>
    }
  </section>
}
