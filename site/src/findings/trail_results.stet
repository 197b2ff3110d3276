// What each false trail did to the readers as a whole.
import /share/casefile { Casefile, Reading }
import /share/solution { Ending, Trail }
import ./trail_effect { Effect, held_for, names_at }

pub data Response { key reader_id: Text, name: Text, effect: Effect }

pub data TrailResult {
  key id: Text,
  trail: Trail,
  chapters: List<Int>,
  responses: List<Response>,  // from those who have reached it, with the won over first
  lured: Int,                 // how many of the won over left the culprit for it
  longest_hold: Int,          // in chapters, among the won over
}

// It won over `won_over` of the `reached` readers. The other two count some of the rest.
pub data Score { won_over: Int, reached: Int, suspected_already: Int = 0, partway: Int = 0 }

pub fn Score.new(result: TrailResult) -> Score {
  responses = result.responses
  Score {
    won_over: responses.count(it => it.effect is :won_over(_)),
    reached: responses.size,
    suspected_already: responses.count(it => it.effect is :suspected_already),
    partway: responses.count(it => it.effect is :partway),
  }
}

// In the order in which they begin.
pub fn results(file: Casefile) -> List<TrailResult> {
  claim is_permutation(result, file.solution.trails.map(trail => result_of(file, trail)))

  file.solution.trails.map(trail => result_of(file, trail)).sorted_by(it => it.chapters[0])
}

spec fn effect_on(reading: Reading, scored: TrailResult) -> Effect {
  trail_effect.effect(reading.named(), scored.trail.plant.suspect, scored.chapters)
}

// It won them over, and their report just before that had named the culprit.
spec fn was_lured(reading: Reading, scored: TrailResult, ending: Ending) -> Bool {
  effect_on(reading, scored) is :won_over(chapter)
    and ending.culprit is some(culprit)
    and names_at(reading.named(), chapter - 1, culprit)
}

spec fn hold_on(reading: Reading, scored: TrailResult) -> Int {
  :won_over(chapter) = effect_on(reading, scored) else return 0
  held_for(reading.named(), scored.trail.plant.suspect, chapter)
}

fn result_of(file: Casefile, trail: Trail) -> TrailResult {
  spec reached = file.readings.filter(it => effect_on(it, result) is not :not_reached)
  spec score = Score(result)
  claim result.trail == trail and result.chapters == trail.plant.numbers(file.story)
  claim is_permutation(result.responses, reached.map(it => Response {
    reader_id: it.reader_id,
    name: it.name,
    effect: effect_on(it, result),
  }))

  claim score.reached == reached.size
  claim score.won_over == file.readings.count(it => effect_on(it, result) is :won_over(_))
  claim score.partway == file.readings.count(it => effect_on(it, result) is :partway)
  claim result.lured == file.readings.count(it => was_lured(it, result, file.solution.ending))
  claim every it in file.readings { hold_on(it, result) <= result.longest_hold }
  claim result.longest_hold == 0
    or any it in file.readings { hold_on(it, result) == result.longest_hold }

  // No figure on a trail's card is more than the one that it's a part of.
  claim result.lured <= score.won_over <= score.reached <= file.readings.size

  (suspect, chapters) = (trail.plant.suspect, trail.plant.numbers(file.story))
  var responses = List<Response>(), lured = 0, longest_hold = 0
  for reading in file.readings {
    named = reading.named()
    effect = trail_effect.effect(named, suspect, chapters)
    if effect is :not_reached { continue }
    responses.push(Response { reader_id: reading.reader_id, name: reading.name, effect })

    :won_over(chapter) = effect else continue
    longest_hold = max(longest_hold, held_for(named, suspect, chapter))
    if file.solution.ending.culprit is some(culprit) and names_at(named, chapter - 1, culprit) {
      lured += 1
    }
  }

  responses.sort_by(response => rank(response.effect))
  TrailResult { id: trail.id, trail, chapters, responses, lured, longest_hold }
}

table rank(effect: Effect) -> Int {
  :won_over(_)       => 0
  :suspected_already => 1
  :unmoved           => 2
  else               => 3
}
