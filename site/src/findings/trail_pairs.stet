// Which false trails two drafts have in common, and whether each now works better.
import ./trail_results { Score, TrailResult }

pub type Pairing =
  | paired(original: TrailResult, copied: TrailResult)
  | only_earlier(TrailResult)
  | only_later(TrailResult)

// A copy has its original's id, and so does its suspect, however either is edited.
fn is_pair(original: TrailResult, copied: TrailResult) -> Bool {
  original.trail.id == copied.trail.id
    and original.trail.plant.suspect == copied.trail.plant.suspect
}

spec fn belong_together(a: TrailResult, b: TrailResult) -> Bool {
  (a.trail.id, a.trail.plant.suspect) == (b.trail.id, b.trail.plant.suspect)
}

// The earlier draft's trails in their order, and then those that are only in the later one.
pub fn pairings(earlier: [TrailResult], later: [TrailResult]) -> List<Pairing> {
  claim every pairing in result {
    match pairing {
      :paired(a, b) => earlier.has(a) and later.has(b) and belong_together(a, b)
      :only_earlier(a) => earlier.has(a) and every b in later { not belong_together(a, b) }
      :only_later(b) => later.has(b) and every a in earlier { not belong_together(a, b) }
    }
  }

  // No trail is left out.
  claim every i, a in earlier {
    result.get(i) is some(:paired(shown, _) | :only_earlier(shown)) and shown == a
  }

  claim every b in later {
    result.has(:only_later(b)) or any a in earlier { belong_together(a, b) }
  }

  kept = earlier.map(original => match later.first_where(it => is_pair(original, it)) {
    some(copied) => Pairing.paired(original, copied)
    none => Pairing.only_earlier(original)
  })

  added = later.filter(trail => not earlier.any(it => is_pair(it, trail)))
  kept + added.map(trail => Pairing.only_later(trail))
}

pub table Grade | label: Str         | tone: Literal {
  too_early     | "Too early"        | ""
  better        | "Better"           | "success"
  worse         | "Worse"            | "danger"
  same          | "Same"             | ""
  better_so_far | "So far, better"   | ""
  worse_so_far  | "So far, worse"    | ""
  same_so_far   | "So far, the same" | ""
}

pub fn grade(was: Score, now: Score) -> Grade {
  spec is_better = result is :better | :better_so_far
  spec is_worse = result is :worse | :worse_so_far
  claim (result is :too_early) == (was.reached == 0 or now.reached == 0)
  claim if result is not :too_early {
    is_better == (now.won_over * was.reached > was.won_over * now.reached)
      and is_worse == (now.won_over * was.reached < was.won_over * now.reached)
  }

  // A trail that has stopped working is never praised.
  claim if now.won_over == 0 and was.won_over >= 0 and now.reached >= 0 { not is_better }

  if was.reached == 0 or now.reached == 0 { return :too_early }

  // The two shares are brought to one denominator, so that nothing is rounded.
  gain = now.won_over * was.reached - was.won_over * now.reached
  if was.partway > 0 or now.partway > 0 {
    return if gain > 0 { :better_so_far } else if gain < 0 { :worse_so_far } else { :same_so_far }
  }

  if gain > 0 { :better } else if gain < 0 { :worse } else { :same }
}

// Authors might cut a trail on its grade. So that never reads as final, in its words or its color,
// while a reader of either draft is partway through it. Once nobody is, it doesn't hedge.
pub proof fn is_final_once_read(original: TrailResult, copied: TrailResult) {
  spec found = grade(Score(original), Score(copied))
  spec is_anyone_partway = (any it in original.responses { it.effect is :partway })
    or any it in copied.responses { it.effect is :partway }
  claim if is_anyone_partway { found.tone == "" }
  claim found.label == "Too early" or found.label.starts_with("So far, ") == is_anyone_partway
}

test grade {
  Score { won_over: 1, reached: 3 }, Score { won_over: 1, reached: 2 }    => :better
  Score { won_over: 1, reached: 2 }, Score { won_over: 2, reached: 5 }    => :worse
  Score { won_over: 2, reached: 4 }, Score { won_over: 1, reached: 2 }    => :same
  Score { won_over: 0, reached: 4 }, Score { won_over: 0, reached: 1 }    => :same
  Score { won_over: 33, reached: 100 }, Score { won_over: 1, reached: 3 } => :better
  Score { won_over: 0, reached: 0 }, Score { won_over: 1, reached: 1 }    => :too_early
  Score { won_over: 1, reached: 1 }, Score { won_over: 0, reached: 0 }    => :too_early
}
