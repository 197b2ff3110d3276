// Each false trail's score in two drafts.
import ../wording { chapter_numbers, still_to_read }
import ./legend { SwatchName }
import ./side { Side }
import ./trail_pairs { grade, pairings, Score }
import ./trail_results { results, TrailResult }

pub view TrailPairCards(earlier: Side, later: Side) {
  live pairs = pairings(results(earlier.found.file), results(later.found.file))

  <div class="stack trail-pairs">
    <hgroup>
      <h2>"False trails"</h2>
      <p>"A trail is better if it won over a larger share of the readers who reached it."</p>
    </hgroup>
    if @pairs.is_empty() { <p class="empty">"Neither draft has a false trail."</p> }
    <div class="pair-cards">
      for i, pairing in @pairs key i {
        <article class="card pair">
          match pairing {
            :paired(original, copied) => {
              found_grade = grade(Score(original), Score(copied))
              <span class="badge {found_grade.tone}">{found_grade.label}</span>
              <TrailScore side={earlier} result={original}/>
              <TrailScore side={later} result={copied}/>
            }
            :only_earlier(result) => <UnpairedTrail side={earlier} result={result}/>
            :only_later(result) => <UnpairedTrail side={later} result={result}/>
          }
        </article>
      }
    </div>
  </div>
}

view UnpairedTrail(side: Side, result: TrailResult) {
  <span class="badge">"Only in draft {side.number}"</span>
  <TrailScore side={side} result={result}/>
}

view TrailScore(side: Side, result: TrailResult) {
  live score = Score(result)

  <div>
    <small>"Draft {side.number} · {chapter_numbers(result.chapters)}"</small>
    <h3><SwatchName swatch={side.found.colors.swatch(result.trail.plant.suspect)}/></h3>
    if not result.trail.plant.clue.is_blank() { <p class="muted">{result.trail.plant.clue}</p> }
    <p class="score">
      if @score.reached == 0 {
        "Nobody has got this far yet."
      } else {
        "Won over "
        <strong>{@score.won_over}</strong>
        " of {@score.reached.with_noun("reader", "readers")}"
      }
    </p>
    if @score.partway > 0 { <p class="muted">{still_to_read(@score.partway)}</p> }
  </div>
}
