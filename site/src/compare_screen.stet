// Sets a draft against the one before, to show whether the rewrite worked.
import ../../src/findings
import ./draft_layout { DraftLayout }
import ./findings/bands { Measure }
import ./findings/headline { Headline }
import ./findings/leak_change
import ./findings/overview { SuspicionCard }
import ./findings/side { Side }
import ./findings/trail_pair_cards { TrailPairCards }
import ./warnings { Warnings }

view CompareScreen(draft_id: Text) at "/books/{draft_id}/compare" in DraftLayout {
  live both = await Server.findings.comparison(draft_id)
  live earlier = Side.earlier(@both)
  live later = Side.later(@both)
  var measure = Measure.readers

  <hgroup class="outcome">
    <h2>{leak_change.sentence(@earlier.found, @later.found)}</h2>
    <p>"Draft {@later.number} against draft {@earlier.number}. Returning readers don't count."</p>
  </hgroup>

  <div class="two-columns sides">
    <DraftHeadline side={@earlier}/>
    <DraftHeadline side={@later}/>
  </div>

  // A novel's chapters need the whole width, so one chart goes above the other.
  <DraftBands side={@earlier} measure={edit @measure}/>
  <DraftBands side={@later} measure={edit @measure}/>
  <TrailPairCards earlier={@earlier} later={@later}/>
}

view DraftHeadline(side: Side) {
  <div class="side draft-{side.number}">
    <h3>"Draft {side.number}"</h3>
    <Warnings outline={side.found.file.story} marked={side.found.file.solution}/>
    <Headline found={side.found}/>
  </div>
}

view DraftBands(side: Side, edit measure: Measure) {
  <div class="side draft-{side.number}">
    if side.found.file.readings.is_empty() {
      <p class="empty">"Draft {side.number} has no bands yet."</p>
    } else {
      <SuspicionCard
        title="Suspicion in draft {side.number}"
        found={side.found}
        measure={edit @measure}
        opens_at_a_chapter={false}
      />
    }
  </div>
}
