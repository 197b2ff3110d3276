// How many readers each false trail won over.
import ../wording { chapter_numbers, listed, still_to_read }
import ./draft_findings { DraftFindings }
import ./legend { Swatch, SwatchName }
import ./trail_effect { Effect }
import ./trail_results { TrailResult }

pub view TrailCards(found: DraftFindings) {
  live results = trail_results.results(found.file)

  <div class="stack false-trails">
    <hgroup>
      <h2>"False trails"</h2>
      <p>"A trail wins a reader over when they switch to its suspect in one of its chapters."</p>
    </hgroup>
    if @results.is_empty() {
      <p class="empty">"Mark your false trails under Solution, to see whether they work."</p>
    }
    <div class="trail-cards">
      for result in @results {
        <TrailCard result={result} swatch={found.colors.swatch(result.trail.plant.suspect)}/>
      }
    </div>
  </div>
}

view TrailCard(result: TrailResult, swatch: Swatch) {
  live reached = result.responses.size
  live winners = result.responses.filter(it => it.effect is :won_over(_)).map(it => it.name)
  live already = result.responses.count(it => it.effect is :suspected_already)
  live partway = result.partway()

  <article class="card trail tone-{swatch.tone}">
    <div class="row">
      <h3><SwatchName swatch={swatch}/></h3>
      <span class="badge end">{chapter_numbers(result.chapters)}</span>
    </div>
    if not result.trail.plant.clue.is_blank() { <p class="muted">{result.trail.plant.clue}</p> }
    if @reached == 0 {
      <p class="score">"Nobody has got this far yet."</p>
    } else {
      <p class="score">
        "Won over "
        <strong>{result.won_over()}</strong>
        " of {@reached.with_noun("reader", "readers")}"
      </p>
      <div class="pips">
        for response in result.responses {
          description = "{response.name} {wording_of(response.effect)}"
          <i
            class={pip_class(response.effect)}
            role="img"
            aria-label={description}
            data-tip={description}
          ></i>
        }
      </div>
      <ul>
        if not @winners.is_empty() {
          <li>"{listed(@winners)} fell for it."</li>
          <li>"Its longest hold was {result.longest_hold.with_noun("chapter", "chapters")}."</li>
        }
        if result.lured > 0 { <li>"It drew {result.lured} away from the culprit."</li> }
        if @already > 0 { <li>"{@already} already suspected {swatch.name}."</li> }
        if @partway > 0 { <li>{still_to_read(@partway)}</li> }
      </ul>
    }
  </article>
}

table wording_of(effect: Effect) -> Str {
  :won_over(_)       => "was won over"
  :suspected_already => "suspected them already"
  :unmoved           => "was unmoved"
  else               => "hasn't read all of it yet"
}

table pip_class(effect: Effect) -> Literal {
  :won_over(_)       => "won"
  :suspected_already => "already"
  :unmoved           => "unmoved"
  else               => "partway"
}
