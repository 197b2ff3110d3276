// A draft's chapters and characters, as its authors list them. The solution is kept apart.
import ./words { Caption, ChapterTitle, Name }

pub const max_chapters = 200
pub const max_characters = 100

// A chapter keeps its id when it moves. Its number is its place in the draft, counting from 1.
pub type ChapterId = distinct Text
pub type CharacterId = distinct Text

pub data Chapter { key id: ChapterId, title: ChapterTitle }

// `enters` is the chapter in which they first appear, or none if they're there from the start.
pub data Profile { name: Name, about: Caption = "", enters: ChapterId? = none }

pub data Character { key id: CharacterId, profile: Profile }

pub data Story { chapters: List<Chapter> = [], cast: List<Character> = [] }

pub fn Story.number_of(self, id: ChapterId) -> Int? {
  claim match result {
    some(number) => @chapters.get(number - 1)?.id == id
      and every i in 0..number - 1 { @chapters[i].id != id }
    none => every chapter in @chapters { chapter.id != id }
  }

  (try @chapters.find_where(chapter => chapter.id == id)) + 1
}

pub fn Story.character(self, id: CharacterId) -> Character? {
  @cast.first_where(character => character.id == id)
}

pub fn Story.first_appearance(self, character: Character) -> Int {
  claim match character.profile.enters {
    some(id) => @number_of(id) == result
    none => result == 1
  }

  chapter = character.profile.enters else return 1
  @number_of(chapter) else panic("a chapter in which someone enters isn't removed")
}

// The characters whom a reader has met by the end of chapter `number`.
pub fn Story.cast_by(self, number: Int) -> List<Character> {
  @cast.filter(character => @first_appearance(character) <= number)
}

// The title as readers see it: "Fog", and then "Fog (draft 2)".
pub fn draft_title(title: Str, number: Int) -> Text {
  if number == 1 { title } else { "{title} (draft {number})" }
}

// Readers can join a draft that's being prepared, but can only report while it's open.
pub type Stage = preparing | open | closed
