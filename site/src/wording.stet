// Phrases that several screens use.
import ../../share/story { CharacterId, Story }

// "A", "A and B", or "A, B and C".
pub fn listed(items: [Text]) -> Text {
  last = items.last() else return ""
  if items.size == 1 { last } else { "{items[..items.size - 1].join(", ")} and {last}" }
}

expect listed([]) == "" and listed(["A"]) == "A" and listed(["A", "B", "C"]) == "A, B and C"

// Names some chapters, given their numbers in order. A run of three or more becomes a range.
pub fn chapter_numbers(numbers: [Int]) -> Text {
  var parts = List<Text>(), start = 0
  for i, number in numbers {
    if numbers.get(i + 1) == number + 1 { continue }
    if i - start >= 2 {
      parts.push("{numbers[start]}–{number}")
    } else {
      for alone in numbers[start..i + 1] { parts.push("{alone}") }
    }

    start = i + 1
  }

  "{if numbers.size == 1 { "Chapter" } else { "Chapters" }} {listed(parts)}"
}

expect chapter_numbers([4]) == "Chapter 4"
expect chapter_numbers([1, 2, 4, 5, 6, 9]) == "Chapters 1, 2, 4–6 and 9"

// How a chapter is named by its number, which is all that an untitled one goes by.
fn numbered(number: Int) -> Text { "Chapter {number}" }

// As in "Chapter 3: The Boathouse", or just "Chapter 3".
pub fn heading(number: Int, title: Str) -> Text {
  if title.is_blank() { numbered(number) } else { "{numbered(number)}: {title}" }
}

// As in "The Boathouse", or else "Chapter 3".
pub fn title_or_number(number: Int, title: Str) -> Text {
  if title.is_blank() { numbered(number) } else { title }
}

expect heading(3, "Fog") == "Chapter 3: Fog" and heading(3, " ") == "Chapter 3"
expect title_or_number(3, "Fog") == "Fog" and title_or_number(3, " ") == "Chapter 3"

// What a reader is asked to read or report on, as in "“Prologue”" or "chapter 3". The paper may
// number its chapters differently, so a title goes alone.
pub fn next_chapter(number: Int, title: Str, begins_sentence: Bool = false) -> Text {
  if not title.is_blank() { return "“{title.trim()}”" }
  if begins_sentence { numbered(number) } else { numbered(number).lower_ascii() }
}

expect next_chapter(1, " Prologue ") == "“Prologue”" and next_chapter(3, " ") == "chapter 3"

// Two queries may be a moment apart, so a screen can hold the id of a character that it lacks.
pub fn suspect_name(outline: Story, suspect: CharacterId?) -> Text {
  id = suspect else return "No one"
  outline.character(id)?.profile.name else "Someone"
}
