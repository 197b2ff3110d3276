// How authors list a draft's characters.
import calls { Edit, Seen }
import server/backend { Tx }
import server/private_rows
import ../share/story { Character, CharacterId, max_characters, Profile, Story }
import ./access { Author }
import ./ids { random_id }
import ./lookup
import ./spelling { name_key }
import ./state { ReportKey, State }

// Readers choose by name, so no two of their choices may look the same.
fn check_name(outline: Story, character: Character) {
  name = name_key(character.profile.name)
  if name == name_key("No one") {
    fail calls.invalid("Readers can already choose “No one”. Use another name.", field: "name")
  }

  if outline.cast.any(other => other.id != character.id and name_key(other.profile.name) == name) {
    fail calls.invalid("Another character has that name.", field: "name")
  }
}

fn check_entrance(outline: Story, character: Character) {
  if character.profile.enters is some(id) {
    _ = lookup.chapter_number(outline, id, field: "enters")
  }
}

export mutation add(edit db: State, edit tx: Tx, book_id: Text, profile: Profile) {
  var draft = access.author(db, tx.user_id, book_id).draft
  if draft.story.cast.size >= max_characters {
    fail calls.invalid("A book can have up to {max_characters} characters.")
  }

  character = Character { id: CharacterId(random_id(edit tx)), profile }
  check_name(draft.story, character)
  check_entrance(draft.story, character)
  draft.story.cast.push(character)
  db.drafts.put(book_id, draft)
}

export mutation update(
  edit db: State,
  edit tx: Tx,
  book_id: Text,
  id: CharacterId,
  change: Edit<Profile>,
) -> Profile {
  var draft = access.author(db, tx.user_id, book_id).draft
  position = lookup.character_position(draft.story, id)
  saved = draft.story.cast[position].profile
  character = Character { id, profile: change.over(saved) }

  // An older draft may have a name that would be refused today.
  if character.profile.name != saved.name { check_name(draft.story, character) }
  check_entrance(draft.story, character)
  draft.story.cast[position] = character
  db.drafts.put(book_id, draft)
  character.profile
}

export mutation remove(edit db: State, edit tx: Tx, book_id: Text, seen: Seen<Character>) {
  author = access.author(db, tx.user_id, book_id)
  var draft = author.draft
  Character { id, profile } = seen.value
  position = lookup.character_position(draft.story, id)
  seen.check_unchanged(draft.story.cast[position])
  if access.solution(db, author).uses_character(id) {
    fail calls.invalid("{profile.name} is marked in your solution. Change that first.")
  }

  if has_been_named(db, author, id) {
    fail calls.invalid("A reader has named {profile.name}, who now has to stay in the book.")
  }

  _ = draft.story.cast.remove(position)
  db.drafts.put(book_id, draft)
}

fn has_been_named(db: State, author: Author, id: CharacterId) -> Bool {
  claim if not result {
    every key: ReportKey {
      if key.0 == author.draft_id
          and db.readers.row((key.0, key.1)) is not none
          and db.reports.row(key) is some(stored) {
        stored.read(private_rows.read_as(key.1))?.guess.suspect() != id
      }
    }
  }

  access.readers(db, author).any(((reader_id, _)) => {
    access.reports_of(db, author, reader_id).any(report => report.guess.suspect() == id)
  })
}
