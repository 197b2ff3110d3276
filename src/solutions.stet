// How authors mark the culprit and the false trails.
import calls { Edit, Seen }
import server/backend { Tx, User }
import server/private_rows { Private }
import ../share/solution { Ending, max_trails, Plant, Solution, Trail }
import ../share/story { Story }
import ./access { Author }
import ./lookup
import ./state { State }

export query get(user: User, db: State, book_id: Text) -> Solution {
  access.solution(db, access.author(db, user.id, book_id))
}

export mutation set_ending(
  edit db: State,
  edit tx: Tx,
  book_id: Text,
  change: Edit<Ending>,
) -> Ending {
  author = access.author(db, tx.user_id, book_id)
  saved = access.solution(db, author)
  ending = change.over(saved.ending)
  if ending.revealed_in is some(chapter) { _ = lookup.chapter_number(author.draft.story, chapter) }
  if ending.culprit is some(id) {
    name = lookup.character(author.draft.story, id).profile.name
    if saved.trails.any(trail => trail.plant.suspect == id) {
      fail calls.invalid("A false trail points at {name}. Remove that first.", field: "culprit")
    }
  }

  save(edit db, author, Solution { ending, trails: saved.trails })
  ending
}

export mutation add_trail(edit db: State, edit tx: Tx, book_id: Text, plant: Plant) {
  author = access.author(db, tx.user_id, book_id)
  Solution { ending, trails } = access.solution(db, author)
  if trails.size >= max_trails {
    fail calls.invalid("A book can have up to {max_trails} false trails.")
  }

  check_plant(author.draft.story, ending, plant)

  // allow(slow-guard): It looks at no more than `max_trails` trails.
  save(edit db, author, Solution { ending, trails: trails + [Trail { id: tx.new_id(), plant }] })
}

export mutation update_trail(
  edit db: State,
  edit tx: Tx,
  book_id: Text,
  id: Text,
  change: Edit<Plant>,
) -> Plant {
  author = access.author(db, tx.user_id, book_id)
  saved = access.solution(db, author)
  position = position_of(saved, id)
  plant = change.over(saved.trails[position].plant)
  check_plant(author.draft.story, saved.ending, plant)
  var trails = saved.trails
  trails[position].plant = plant

  // allow(slow-guard): It looks at no more than `max_trails` trails.
  save(edit db, author, Solution { ending: saved.ending, trails })
  plant
}

export mutation remove_trail(edit db: State, edit tx: Tx, book_id: Text, seen: Seen<Trail>) {
  author = access.author(db, tx.user_id, book_id)
  saved = access.solution(db, author)
  seen.check_unchanged(saved.trails[position_of(saved, seen.value.id)])
  trails = saved.trails.filter(trail => trail.id != seen.value.id)
  save(edit db, author, Solution { ending: saved.ending, trails })
}

fn save(edit db: State, author: Author, take marked: Solution) {
  db.solutions.put(author.draft_id, Private(author.draft_id, marked))
}

fn check_plant(outline: Story, ending: Ending, plant: Plant) {
  suspect = lookup.character(outline, plant.suspect)
  name = suspect.profile.name
  if ending.culprit == plant.suspect {
    fail calls.invalid("{name} is the culprit, so that trail isn't false.", field: "suspect")
  }

  first = plant.chapters.map(id => lookup.chapter_number(outline, id)).min()
    else fail calls.invalid("Choose at least one chapter.", field: "chapters")
  if Set.of(plant.chapters).size < plant.chapters.size {
    fail calls.invalid("Choose each chapter only once.", field: "chapters")
  }

  entrance = outline.first_appearance(suspect)
  if first < entrance {
    fail calls.invalid("Readers can't name {name} before chapter {entrance}.", field: "chapters")
  }
}

fn position_of(saved: Solution, trail_id: Str) -> Size {
  saved.trails.find_where(trail => trail.id == trail_id)
    else fail calls.invalid("That false trail has been removed.")
}
