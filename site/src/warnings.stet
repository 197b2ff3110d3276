// Warns authors of a reveal or a false trail that comes before its character does. Readers can't
// switch to that character yet, so the findings would seem to blame the writing.
import icons { Icon }
import ../../share/solution { Solution }
import ../../share/story { CharacterId, Story }

pub view Warnings(outline: Story, marked: Solution) {
  for i, warning in warnings(outline, marked) key i {
    <p class="alert warning"><Icon name={icons.triangle_alert}/>{warning}</p>
  }
}

// Two queries may be a moment apart, so `marked` can have an id that `outline` lacks.
fn warnings(outline: Story, marked: Solution) -> List<Text> {
  var found = List<Text>()

  // An unmarked reveal is the last chapter, by which everyone has appeared.
  if marked.ending.culprit is some(culprit)
      and marked.ending.revealed_in is some(id)
      and outline.number_of(id) is some(chapter)
      and latecomer(outline, culprit, chapter) is some((name, entrance)) {
    found.push(
      "The reveal is in chapter {chapter}, but {name} doesn't appear until chapter {entrance}."
    )
  }

  for trail in marked.trails {
    chapter = trail.plant.numbers(outline).first() else continue
    (name, entrance) = latecomer(outline, trail.plant.suspect, chapter) else continue
    found.push(
      "A false trail to {name} begins in chapter {chapter}, but {name} doesn't appear until chapter {entrance}."
    )
  }

  found
}

// A character's name and first appearance, if that's after `chapter`.
fn latecomer(outline: Story, id: CharacterId, chapter: Int) -> (Text, Int)? {
  character = try outline.character(id)
  entrance = outline.first_appearance(character)
  if chapter < entrance { (character.profile.name, entrance) } else { none }
}
