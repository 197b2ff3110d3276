// The answer that authors come for: whether the solution leaks, and where.
import ../wording { suspect_name }
import ./draft_findings { DraftFindings }
import ./hidden_leak { hidden_leak }
import ./solving { finished_count, solved_by, Verdict }
import ./tally { Tally }

pub fn is_provisional(verdicts: [Verdict]) -> Bool { 2 * finished_count(verdicts) < verdicts.size }

fn title(verdicts: [Verdict], leak_chapter: Int?) -> Text {
  // A verdict never reads as final while fewer than half of the readers have finished.
  spec finished = verdicts.count(it => it is :solved(_) | :missed)
  claim result.starts_with(
    if 2 * finished < verdicts.size { "So far, the solution " } else { "The solution " }
  )

  subject = if is_provisional(verdicts) { "So far, the solution" } else { "The solution" }
  chapter = leak_chapter else return "{subject} holds until the reveal"
  "{subject} leaks in chapter {chapter}"
}

pub view Headline(found: DraftFindings) {
  live finished = finished_count(found.verdicts)
  live reveal_chapter = found.file.reveal_chapter()
  live totals = Tally(found.verdicts, @reveal_chapter)
  live has_culprit = found.file.solution.ending.culprit is not none
  live culprit = suspect_name(found.file.story, found.file.solution.ending.culprit)
  live of_finished = "of {@finished.with_noun("finished reader", "finished readers")}"

  <section class="card headline" class.leaks={found.leak_chapter is not none}>
    <hgroup>
      if not @has_culprit {
        <h2>"Who did it?"</h2>
        <p>"Mark the culprit under Solution, to see when each reader settled on the truth."</p>
      } else if found.verdicts.is_empty() {
        <h2>"Too early to tell"</h2>
        <p>"There are no reports to count yet."</p>
      } else if @finished == 0 {
        <h2>"Too early to tell"</h2>
        <p>
          "Nobody has finished yet. {@culprit} is the latest suspect of {@totals.on_track} of {found.verdicts.size.with_noun("reader", "readers")}."
        </p>
      } else if found.leak_chapter is some(chapter) {
        <h2>{title(found.verdicts, chapter)}</h2>
        <p>
          "By then, {solved_by(found.verdicts, chapter)} {@of_finished} had settled on {@culprit} for good. "
          "That's {(@reveal_chapter - chapter).with_noun("chapter", "chapters")} before the reveal."
        </p>
      } else {
        <h2>{title(found.verdicts, none)}</h2>
        <p>
          "{@totals.early} {@of_finished} settled on {@culprit} before chapter {@reveal_chapter}."
        </p>
      }
      if hidden_leak(found) is some(chapter) {
        <p class="caveat">
          "Some readers chose “No one” from the reveal on. "
          "Had they kept their suspect, the solution would leak in chapter {chapter}."
        </p>
      }
      if @finished > 0 and is_provisional(found.verdicts) {
        <p class="caveat">
          "{@totals.still_reading} of {found.verdicts.size} readers are still reading, so this may change."
        </p>
      }
      if @finished > 0 and found.file.solution.ending.revealed_in is none {
        <p class="caveat">
          "This takes the last chapter, {@reveal_chapter}, as the reveal. Mark the reveal under Solution."
        </p>
      }
    </hgroup>
    if @has_culprit {
      <dl>
        <div><dt>"Solved it early"</dt><dd>{@totals.early}</dd></div>
        <div><dt>"Needed the reveal"</dt><dd>{@totals.needed_reveal}</dd></div>
        <div><dt>"Didn't solve it"</dt><dd>{@totals.missed}</dd></div>
        <div><dt>"Still reading"</dt><dd>{@totals.still_reading}</dd></div>
      </dl>
    }
  </section>
}
