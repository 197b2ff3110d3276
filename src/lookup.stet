// Finds the chapter or the character that a call names. A screen that's out of date may name one
// that has been removed, and the call is then refused.
import calls
import ../share/story { ChapterId, Character, CharacterId, Story }

// If it's refused, that's shown at a form's `field`.
pub fn chapter_number(outline: Story, id: ChapterId, field: Str? = none) -> Int {
  outline.number_of(id) else fail calls.invalid("That chapter has been removed.", field: field)
}

pub fn chapter_position(outline: Story, id: ChapterId) -> Int { chapter_number(outline, id) - 1 }

pub fn character_position(outline: Story, id: CharacterId) -> Int {
  outline.cast.find_where(it => it.id == id)
    else fail calls.invalid("That character has been removed.")
}

pub fn character(outline: Story, id: CharacterId) -> Character {
  outline.cast[character_position(outline, id)]
}
