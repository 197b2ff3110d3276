// Sets a draft against the one before, to show whether the rewrite worked.
import ../../src/findings
import ./draft_layout { DraftLayout }
import ./findings/bands { Measure }
import ./findings/headline { Headline }
import ./findings/leak_change
import ./findings/legend { Legend }
import ./findings/overview { SuspicionCard }
import ./findings/tally { verdicts_in }
import ./findings/trail_pair_cards { Side, TrailPairCards }
import ./warnings { Warnings }

view CompareScreen(draft_id: Text) at "/books/{draft_id}/compare" in DraftLayout {
  live both = await Server.findings.comparison(draft_id)
  live earlier = Side {
    number: @both.later_number - 1,
    file: @both.earlier,
    colors: Legend(@both.earlier),
  }

  live later = Side {
    number: @both.later_number,
    file: @both.later,
    colors: Legend(@both.later, beside: @both.earlier),
  }

  var measure = Measure.readers

  <hgroup class="outcome">
    <h2>{leak_change.sentence(@both.earlier, @both.later)}</h2>
    <p>"Draft {@later.number} against draft {@earlier.number}. Returning readers don't count."</p>
  </hgroup>

  <div class="two-columns sides">
    <DraftHeadline side={@earlier}/>
    <DraftHeadline side={@later}/>
  </div>

  // A novel's chapters need the whole width, so one chart goes above the other.
  <DraftBands side={@earlier} measure={edit @measure}/>
  <DraftBands side={@later} measure={edit @measure}/>
  <TrailPairCards earlier={@earlier} later={@later}/>
}

view DraftHeadline(side: Side) {
  <div class="side draft-{side.number}">
    <h3>"Draft {side.number}"</h3>
    <Warnings outline={side.file.story} marked={side.file.solution}/>
    <Headline file={side.file} verdicts={verdicts_in(side.file)}/>
  </div>
}

view DraftBands(side: Side, edit measure: Measure) {
  <div class="side draft-{side.number}">
    if side.file.readings.is_empty() {
      <p class="empty">"Draft {side.number} has no bands yet."</p>
    } else {
      <SuspicionCard
        title="Suspicion in draft {side.number}"
        file={side.file}
        colors={side.colors}
        verdicts={verdicts_in(side.file)}
        measure={edit @measure}
        opens_at_a_chapter={false}
      />
    }
  </div>
}
