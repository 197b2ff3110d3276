// How many readers each false trail won over.
import ../wording { chapter_numbers, listed }
import ./draft_findings { DraftFindings }
import ./legend { Swatch, SwatchName }
import ./trail_effect { Effect }
import ./trail_parts { ScoreLine, still_to_read, TrailSection }
import ./trail_results { Score, TrailResult }

pub view TrailCards(found: DraftFindings) {
  live results = trail_results.results(found.file)

  <TrailSection
    explanation="A trail wins a reader over when they switch to its suspect in one of its chapters."
    is_empty={@results.is_empty()}
    if_empty="Mark your false trails under Solution, to see whether they work."
  >
    for result in @results {
      <TrailCard result={result} swatch={found.colors.swatch(result.trail.plant.suspect)}/>
    }
  </TrailSection>
}

view TrailCard(result: TrailResult, swatch: Swatch) {
  live score = Score(result)
  live winners = result.responses.filter(it => it.effect is :won_over(_)).map(it => it.name)

  <article class="card trail tone-{swatch.tone}">
    <div class="row">
      <h3><SwatchName swatch={swatch}/></h3>
      <span class="badge end">{chapter_numbers(result.chapters)}</span>
    </div>
    if not result.trail.plant.clue.is_blank() { <p class="muted">{result.trail.plant.clue}</p> }
    <ScoreLine score={@score}/>
    if @score.reached > 0 {
      <div class="pips">
        for response in result.responses {
          description = "{response.name} {wording_of(response.effect)}"
          <i
            class={pip_class(response.effect)}
            role="img"
            aria-label={description}
            data-tip={description}
          ></i>
        }
      </div>
      <ul>
        if not @winners.is_empty() {
          <li>"{listed(@winners)} fell for it."</li>
          <li>"Its longest hold was {result.longest_hold.with_noun("chapter", "chapters")}."</li>
        }
        if result.lured > 0 { <li>"It drew {result.lured} away from the culprit."</li> }
        if @score.suspected_already > 0 {
          <li>"{@score.suspected_already} already suspected {swatch.name}."</li>
        }
        if @score.partway > 0 { <li>{still_to_read(@score)}</li> }
      </ul>
    }
  </article>
}

table wording_of(effect: Effect) -> Str {
  :won_over(_)       => "was won over"
  :suspected_already => "suspected them already"
  :unmoved           => "was unmoved"
  else               => "hasn't read all of it yet"
}

table pip_class(effect: Effect) -> Literal {
  :won_over(_)       => "won"
  :suspected_already => "already"
  :unmoved           => "unmoved"
  else               => "partway"
}
