// Whether a rewrite did anything about the leak, in one sentence.
import ./draft_findings { DraftFindings }
import ./headline { is_provisional }
import ./solving { finished_count, leak }
import ./tally { verdicts_in }

// What a draft's headline says. `lead` is how many chapters before its reveal it leaks, if it does.
data Standing { lead: Int?, is_provisional: Bool }

// There's none until the draft has a culprit and a finished reader.
fn standing(found: DraftFindings) -> Standing? {
  spec file = found.file
  spec all = verdicts_in(file)
  claim (result is none)
    == (file.solution.ending.culprit is none
      or every reading in file.readings { reading.guesses.size != file.story.chapters.size })
  claim if result is some(said) {
    said.is_provisional == (2 * all.count(it => it is :solved(_) | :missed) < all.size)
      and match leak(all, file.reveal_chapter()) {
        some(chapter) => said.lead == file.reveal_chapter() - chapter
        none => said.lead is none
      }
  }

  if finished_count(found.verdicts) == 0 { return none }
  Standing {
    lead: found.leak_chapter.map(chapter => found.file.reveal_chapter() - chapter),
    is_provisional: is_provisional(found.verdicts),
  }
}

type LeakChange = holds_in_both | closed | opened | closer(Int) | further(Int) | unmoved

fn change(earlier_lead: Int?, later_lead: Int?) -> LeakChange {
  claim match result {
    :holds_in_both => earlier_lead is none and later_lead is none
    :closed => earlier_lead is not none and later_lead is none
    :opened => earlier_lead is none and later_lead is not none
    :closer(n) => n > 0 and later_lead is some(lead) and earlier_lead == lead + n
    :further(n) => n > 0 and later_lead is some(lead) and earlier_lead == lead - n
    :unmoved => later_lead is not none and earlier_lead == later_lead
  }

  match (earlier_lead, later_lead) {
    (none, none) => :holds_in_both
    (some(_), none) => :closed
    (none, some(_)) => :opened
    (some(was), some(now)) if now < was => :closer(was - now)
    (some(was), some(now)) if now > was => :further(now - was)
    else => :unmoved
  }
}

// The first word is apart from the rest, since its case depends on whether it begins the sentence.
table wording(found: LeakChange) -> (Str, Text) {
  :holds_in_both => ("The", "solution holds in both")
  :closed        => ("The", "leak is closed")
  :opened        => ("A", "leak has opened")
  :closer(n)     => ("The", "leak is {n.with_noun("chapter", "chapters")} closer to the reveal")
  :further(n)    => ("The", "leak is {n.with_noun("chapter", "chapters")} further from the reveal")
  :unmoved       => ("The", "leak hasn't moved")
}

pub fn sentence(earlier: DraftFindings, later: DraftFindings) -> Text {
  // A comparison never reads as final while either headline doesn't.
  claim match (standing(earlier), standing(later)) {
    (some(a), some(b)) => if a.is_provisional or b.is_provisional {
      result.starts_with("So far, ")
    } else {
      result.starts_with("The ") or result.starts_with("A ")
    }
    else => result == "Too early to compare"
  }

  (some(was), some(now)) = (standing(earlier), standing(later)) else return "Too early to compare"
  (first_word, rest) = wording(change(was.lead, now.lead))
  if was.is_provisional or now.is_provisional { return "So far, {first_word.lower_ascii()} {rest}" }
  "{first_word} {rest}"
}
