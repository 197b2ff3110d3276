// Each false trail's score in two drafts.
import ../wording { chapter_numbers }
import ./legend { SwatchName }
import ./side { Side }
import ./trail_pairs { grade, pairings }
import ./trail_parts { ScoreLine, still_to_read, TrailSection }
import ./trail_results { results, Score, TrailResult }

pub view TrailPairCards(earlier: Side, later: Side) {
  live pairs = pairings(results(earlier.found.file), results(later.found.file))

  <TrailSection
    explanation="A trail is better if it won over a larger share of the readers who reached it."
    is_empty={@pairs.is_empty()}
    if_empty="Neither draft has a false trail."
  >
    for i, pairing in @pairs key i {
      <article class="card pair">
        match pairing {
          :paired(original, copied) => {
            found_grade = grade(Score(original), Score(copied))
            <span class="badge {found_grade.tone}">{found_grade.label}</span>
            <TrailInDraft side={earlier} result={original}/>
            <TrailInDraft side={later} result={copied}/>
          }
          :only_earlier(result) => <UnpairedTrail side={earlier} result={result}/>
          :only_later(result) => <UnpairedTrail side={later} result={result}/>
        }
      </article>
    }
  </TrailSection>
}

view UnpairedTrail(side: Side, result: TrailResult) {
  <span class="badge">"Only in draft {side.number}"</span>
  <TrailInDraft side={side} result={result}/>
}

view TrailInDraft(side: Side, result: TrailResult) {
  live score = Score(result)

  <div>
    <small>"Draft {side.number} · {chapter_numbers(result.chapters)}"</small>
    <h3><SwatchName swatch={side.found.colors.swatch(result.trail.plant.suspect)}/></h3>
    if not result.trail.plant.clue.is_blank() { <p class="muted">{result.trail.plant.clue}</p> }
    <ScoreLine score={@score}/>
    if @score.partway > 0 { <p class="muted">{still_to_read(@score)}</p> }
  </div>
}
