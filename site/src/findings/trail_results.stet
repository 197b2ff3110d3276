// What each false trail did to the readers as a whole.
import /share/casefile { Casefile }
import /share/solution { Trail }
import ./trail_effect { Effect, held_for, names_at }

pub data Response { key reader_id: Text, name: Text, effect: Effect }

pub data TrailResult {
  key id: Text,
  trail: Trail,
  chapters: List<Int>,
  responses: List<Response>,  // from those who have reached it, with the won over first
  lured: Int,                 // how many of the won over left the culprit for it
  longest_hold: Int,          // in chapters, among the won over
}

pub fn TrailResult.won_over(self) -> Int { @responses.count(it => it.effect is :won_over(_)) }

// In the order in which they begin.
pub fn results(file: Casefile) -> List<TrailResult> {
  file.solution.trails.map(trail => result_of(file, trail)).sorted_by(it => it.chapters[0])
}

fn result_of(file: Casefile, trail: Trail) -> TrailResult {
  (suspect, chapters) = (trail.plant.suspect, trail.plant.numbers(file.story))
  var responses = List<Response>(), lured = 0, longest_hold = 0
  for reading in file.readings {
    named = reading.named()
    effect = trail_effect.effect(named, suspect, chapters)
    if effect is :not_reached { continue }
    responses.push(Response { reader_id: reading.reader_id, name: reading.name, effect })

    :won_over(chapter) = effect else continue
    longest_hold = max(longest_hold, held_for(named, suspect, chapter))
    if file.solution.ending.culprit is some(culprit) and names_at(named, chapter - 1, culprit) {
      lured += 1
    }
  }

  responses.sort_by(response => rank(response.effect))
  TrailResult { id: trail.id, trail, chapters, responses, lured, longest_hold }
}

table rank(effect: Effect) -> Int {
  :won_over(_)       => 0
  :suspected_already => 1
  :unmoved           => 2
  else               => 3
}
