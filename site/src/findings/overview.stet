// All that the reports on one book show.
import /share/casefile { Casefile }
import ./bands { Measure }
import ./chapter_detail { ChapterDetail }
import ./chart { Chart, ChartFrame, Flag, LegendList }
import ./legend { Legend }

pub view Findings(file: Casefile) {
  live colors = Legend(file)

  <SuspicionCard file={file} colors={@colors}/>
}

view SuspicionCard(file: Casefile, colors: Legend) {
  var measure = Measure.readers
  var chosen: Int? = none
  live chapter = min(@chosen else file.chapters_read(), file.chapter_count())

  <section class="card stack">
    <div class="row">
      <hgroup>
        <h2>"Suspicion, chapter by chapter"</h2>
        <p>"Choose a chapter to see who said what, and why."</p>
      </hgroup>
      <div class="segmented end" role="group" aria-label="What a band's thickness shows">
        for choice in Measure.all {
          <button aria-pressed={@measure == choice} on.click={@measure = choice}>
            {choice.label}
          </button>
        }
      </div>
    </div>
    <ChartFrame chapter_count={file.chapter_count()}>
      <Chart
        file={file}
        colors={colors}
        measure={@measure}
        flags={[Flag { chapter: file.reveal_chapter(), label: "Reveal" }]}
        selected={@chapter}
        on.select={@chosen = value}
      />
    </ChartFrame>
    <LegendList colors={colors}/>
    <ChapterDetail file={file} colors={colors} chapter={@chapter}/>
  </section>
}
