// The suspects who come up in a draft's findings, each with the color that stands for them.
import /share/casefile { Casefile }
import /share/story { CharacterId }
import /src/reading { Entry }

// A tone is a color in style.css. Only the culprit is red, and only "no one" is gray.
const no_one_tone = 0
const culprit_tone = 1
const other_tones = 30

// `suspect` is none for "no one".
pub data Swatch { suspect: CharacterId?, name: Text, tone: Int, is_culprit: Bool = false }

const no_one = Swatch { suspect: none, name: "No one", tone: no_one_tone }

pub type Legend { pub readonly swatches: List<Swatch> }

// The culprit comes first, so that their band has a flat floor to be measured from. The innocent
// keep any color that they have in the legend of `beside`, and the rest get the next ones.
pub fn Legend.new(file: Casefile, beside: read Casefile? = none) -> Legend {
  named = Set.of(file.readings.flat_map(reading => reading.named()))
  var swatches = List<Swatch>()
  var innocents = if beside is some(other) { Legend(other).innocents() } else { [] }
  for character in file.story.cast {
    (id, name) = (character.id, character.profile.name)
    if file.solution.ending.culprit == id {
      swatches.insert(0, Swatch { suspect: id, name, tone: culprit_tone, is_culprit: true })
    } else if named.has(some(id)) or file.solution.uses_character(id) {
      turn = innocents.find(id) else innocents.size
      if turn == innocents.size { innocents.push(id) }
      swatches.push(Swatch { suspect: id, name, tone: other_tone(turn) })
    }
  }

  if named.has(none) { swatches.push(no_one) }
  Legend { swatches }
}

// For a reader's own eyes. The authors' colors would give away the solution and others' guesses, so
// these go by the order in which the reader first named each suspect.
pub fn Legend.of_notebook(entries: [Entry]) -> Legend {
  claim every entry in entries {
    if entry.guess.suspicion is none or entry.suspect_name is not none {
      any swatch in result.swatches { swatch.suspect == entry.guess.suspicion?.suspect }
    }
  }

  // Nobody is ever marked as the culprit, or given the culprit's color.
  claim every swatch in result.swatches { not swatch.is_culprit and swatch.tone != culprit_tone }

  var swatches = List<Swatch>()
  for entry in entries {
    (suspect, some(name)) = (entry.guess.suspect(), entry.suspect_name) else continue
    if swatches.any(swatch => swatch.suspect == suspect) { continue }
    swatches.push(Swatch { suspect, name, tone: other_tone(swatches.size) })
  }

  if entries.any(entry => entry.guess.suspicion is none) { swatches.push(no_one) }
  Legend { swatches }
}

fn other_tone(turn: Int) -> Int { culprit_tone + 1 + turn % other_tones }

fn Legend.innocents(self) -> List<CharacterId> {
  @swatches.filter(swatch => not swatch.is_culprit).filter_map(swatch => swatch.suspect)
}

pub fn Legend.swatch(self, suspect: CharacterId?) -> Swatch {
  @swatches.first_where(swatch => swatch.suspect == suspect)
    else panic("a character who is named or marked stays in the draft")
}

pub view SwatchName(swatch: Swatch) {
  <span class="swatch tone-{swatch.tone}">{swatch.name}</span>
}

pub view LegendList(colors: Legend) {
  <ul class="legend">
    for swatch in colors.swatches key swatch.suspect {
      <li>
        <SwatchName swatch={swatch}/>
        if swatch.is_culprit { <span class="muted">" (the culprit)"</span> }
      </li>
    }
  </ul>
}
