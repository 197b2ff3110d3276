// What the false trails' cards have in common, on Findings and on Compare.
import ./trail_results { Score }

// `children` are the cards, and `if_empty` stands in for them when there are none.
pub view TrailSection(explanation: Str, is_empty: Bool, if_empty: Str, children: view()) {
  <div class="stack false-trails">
    <hgroup>
      <h2>"False trails"</h2>
      <p>{explanation}</p>
    </hgroup>
    if is_empty { <p class="empty">{if_empty}</p> }
    <div class="trail-cards">children()</div>
  </div>
}

pub view ScoreLine(score: Score) {
  <p class="score">
    if score.reached == 0 {
      "Nobody has got this far yet."
    } else {
      "Won over "
      <strong>{score.won_over}</strong>
      " of {score.reached.with_noun("reader", "readers")}"
    }
  </p>
}

// How many readers are partway through it.
pub fn still_to_read(score: Score) -> Text {
  "{score.partway} still {if score.partway == 1 { "has" } else { "have" }} some of it to read."
}
