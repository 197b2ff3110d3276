// The form in which a reader says whom they suspect after one chapter.
import calls
import icons { Icon }
import widgets/dialog
import widgets/toasts
import ../../share/guess { Guess, Sureness, Suspicion }
import ../../share/story { CharacterId }
import ../../share/words { Note }
import ../../src/reading { Question, Suspect }
import ./sureness_dots { Dots }
import ./wording { next_chapter, title_or_number }

// What the choice of "No one" sends in place of a character's id.
const no_one = "no-one"

// Nothing is chosen to begin with, so that an answer can't be repeated just by inertia.
pub view ReportForm(draft_id: Str, question: Question, last_suspect: CharacterId?, on.sealed) {
  var is_no_one = false

  fn seal(suspect: Text?, sureness: Sureness?, note: Note) {
    (chapter, number, title) = (question.chapter, question.number, question.title)
    guess = Guess {
      suspicion: read_suspicion(suspect, sureness),
      note: Note.of(note.trim()) else panic("trimming makes a note no longer"),
    }

    detail: Text = "{describe(guess, question.suspects)} You can't change this afterwards."
    if await dialog.confirm(
      "Seal {next_chapter(number, title)}?",
      detail: detail,
      accept: "Seal it",
    ) {
      await Server.reading.report(draft_id, chapter, guess)
      toasts.show("{next_chapter(number, title, begins_sentence: true)} is sealed.", kind: :success)
      await on.sealed()
    }
  }

  // allow(unchecked-edit): The form adds a report, and none of its fields starts from a saved one.
  <form class="card report" key={question.chapter} on.submit={await seal(form)}>
    <hgroup>
      <p>"Your report on"</p>
      <h2>{title_or_number(question.number, question.title)}</h2>
    </hgroup>
    <fieldset name="suspect" on.change={@is_no_one = value == no_one}>
      <legend>"Whom do you suspect?"</legend>
      <div class="suspects">
        for suspect in question.suspects {
          <SuspectChoice suspect={suspect} was_last={last_suspect == suspect.id}/>
        }
        <label class="choice">
          <input
            type="radio"
            name="suspect"
            value={no_one}
            aria-label="No one"
            aria-describedby="if-told"
          />
          <strong>"No one"</strong>
          <small>"I don't suspect anybody just now"</small>
          <small id="if-told">"If the book has told you who did it, choose them instead."</small>
        </label>
      </div>
    </fieldset>
    <fieldset name="sureness" hidden={@is_no_one}>
      <legend>"How sure are you?"</legend>
      <div class="levels">
        for level in Sureness.all {
          <label class="choice">
            <input type="radio" name="sureness" value={level.name} aria-label={level.label}/>
            <Dots sureness={level}/>
            {level.label}
          </label>
        }
      </div>
    </fieldset>
    <div>
      <label>
        "What makes you think so? (optional)" <textarea name="note" rows="2"></textarea>
      </label>
    </div>
    <div class="row">
      <button class="primary"><Icon name={icons.stamp}/>"Seal my report"</button>
      <small class="muted">
        "The authors will see it, with your name. Other readers never will."
      </small>
    </div>
  </form>
}

view SuspectChoice(suspect: Suspect, was_last: Bool) {
  <label class="choice">
    <input type="radio" name="suspect" value={Str(suspect.id)} aria-label={suspect.name}/>
    <strong>{suspect.name}</strong>
    if not suspect.about.is_blank() { <small>{suspect.about}</small> }
    if was_last {
      <em>"Your last suspect"</em>
    } else if suspect.is_new {
      <em>"New in this chapter"</em>
    }
  </label>
}

fn read_suspicion(suspect: Text?, sureness: Sureness?) -> Suspicion? {
  id = suspect else fail calls.invalid("Choose a suspect, or “No one”.", field: "suspect")
  if id == no_one { return none }
  Suspicion {
    suspect: CharacterId(id),
    sureness: sureness else fail calls.invalid("Say how sure you are.", field: "sureness"),
  }
}

fn describe(guess: Guess, suspects: [Suspect]) -> Text {
  suspicion = guess.suspicion else return "You suspect no one."
  name = suspects.first_where(suspect => suspect.id == suspicion.suspect)?.name else "someone"
  "You suspect {name} ({suspicion.sureness.label.lower_ascii()})."
}
