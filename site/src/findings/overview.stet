// All that the reports on one draft show.
import /share/casefile { Casefile }
import ../warnings { Warnings }
import ./bands { Measure }
import ./chapter_detail { ChapterDetail }
import ./chart { Chart, ChartFrame, Flag, SolvedLane, TrailLanes }
import ./headline { Headline }
import ./legend { Legend, LegendList }
import ./reader_table { ReaderTable }
import ./solving { leak, Verdict }
import ./tally { verdicts_in }
import ./trail_cards { TrailCards }
import ./trail_results

pub view Findings(file: Casefile) {
  live colors = Legend(file)
  live verdicts = verdicts_in(file)
  var measure = Measure.readers

  <Warnings outline={file.story} marked={file.solution}/>
  <Headline file={file} verdicts={@verdicts}/>
  <SuspicionCard file={file} colors={@colors} verdicts={@verdicts} measure={edit @measure}/>
  <TrailCards results={trail_results.results(file)} colors={@colors}/>
  <ReaderTable file={file} colors={@colors} verdicts={@verdicts}/>
}

// Unless it `opens_at_a_chapter`, it only shows who said what once a chapter is chosen.
pub view SuspicionCard(
  title: Str = "Suspicion, chapter by chapter",
  file: Casefile,
  colors: Legend,
  verdicts: List<Verdict>,
  edit measure: Measure,
  opens_at_a_chapter: Bool = true,
) {
  var chosen: Int? = none
  live leak_chapter = leak(verdicts, file.reveal_chapter())
  live chapter = min(@chosen else @leak_chapter else file.chapters_read(), file.chapter_count())
  live shows_chapter = opens_at_a_chapter or @chosen is not none

  <section class="card stack">
    <div class="row">
      <hgroup>
        <h2>{title}</h2>
        <p>
          if @measure is :sureness {
            "A certain reader counts in full, and a wild guess counts for a fifth."
          } else {
            "Choose a chapter to see who said what, and why."
          }
        </p>
      </hgroup>
      <div class="segmented end" role="group" aria-label="What a band's thickness shows">
        for choice in Measure.all {
          <button aria-pressed={@measure == choice} on.click={@measure = choice}>
            {choice.label}
          </button>
        }
      </div>
    </div>
    <ChartFrame chapter_count={file.chapter_count()}>
      <Chart
        file={file}
        colors={colors}
        measure={@measure}
        flags={flags(file, @leak_chapter)}
        selected={if @shows_chapter { @chapter } else { none }}
        on.select={@chosen = value}
      />
      if not verdicts.is_empty() { <SolvedLane file={file} verdicts={verdicts}/> }
      <TrailLanes file={file} colors={colors}/>
    </ChartFrame>
    <LegendList colors={colors}/>
    if @shows_chapter {
      <ChapterDetail file={file} colors={colors} chapter={@chapter} on.select={@chosen = value}/>
    }
  </section>
}

pub fn flags(file: Casefile, leak_chapter: Int?) -> List<Flag> {
  reveal_flag = Flag { chapter: file.reveal_chapter(), label: "Reveal" }
  chapter = leak_chapter else return [reveal_flag]
  [Flag { chapter, label: "Leak" }, reveal_flag]
}
