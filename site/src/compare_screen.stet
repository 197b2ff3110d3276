// Sets a draft against the one before, to show whether the rewrite worked.
import ../../share/casefile { Casefile }
import ../../src/findings
import ./book_layout { BookLayout }
import ./findings/bands { Measure }
import ./findings/headline { Headline }
import ./findings/leak_change
import ./findings/legend { Legend }
import ./findings/overview { SuspicionCard }
import ./findings/tally { verdicts_in }
import ./warnings { Warnings }

view CompareScreen(id: Text) at "/books/{id}/compare" in BookLayout {
  live both = await Server.findings.comparison(id)
  live earlier = @both.earlier
  live later = @both.later
  live number = @both.later_number
  live earlier_colors = Legend(@earlier)
  live later_colors = Legend(@later, beside: @earlier)
  var measure = Measure.readers

  <hgroup class="outcome">
    <h2>{leak_change.sentence(@earlier, @later)}</h2>
    <p>"Draft {@number} against draft {@number - 1}. Returning readers don't count."</p>
  </hgroup>

  // Like goes with like, so that the two are next to each other on a phone as well.
  <div class="two-columns sides">
    <DraftHeadline number={@number - 1} file={@earlier}/>
    <DraftHeadline number={@number} file={@later}/>
  </div>
  <div class="two-columns sides">
    <DraftBands number={@number - 1} file={@earlier} colors={@earlier_colors} measure={edit @measure}/>
    <DraftBands number={@number} file={@later} colors={@later_colors} measure={edit @measure}/>
  </div>
}

view DraftHeadline(number: Int, file: Casefile) {
  <div class="side draft-{number}">
    <h3>"Draft {number}"</h3>
    <Warnings outline={file.story} marked={file.solution}/>
    <Headline file={file} verdicts={verdicts_in(file)}/>
  </div>
}

view DraftBands(number: Int, file: Casefile, colors: Legend, edit measure: Measure) {
  <div class="side draft-{number}">
    if file.readings.is_empty() {
      <p class="empty">"Draft {number} has no bands yet."</p>
    } else {
      <SuspicionCard
        title="Suspicion in draft {number}"
        file={file}
        colors={colors}
        verdicts={verdicts_in(file)}
        measure={edit @measure}
        opens_at_a_chapter={false}
      />
    }
  </div>
}
