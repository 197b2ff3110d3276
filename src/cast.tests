import calls { CallError }
import error
import test_tabs { css }
import server/saved_state
import server/scenarios
import ../share/words { Name }
import ./fixture { listed_book, open_book }
import ./main { play }
import ./chapters
import ./findings
import ./reading
import ./solutions
import ./state { Book, Draft }

with scenarios

test "two characters can't share a name, however it's typed" {
  play(() => {
    draft = listed_book()
    (ann, niece) = (draft.author, draft.character("Niece"))
    expect ann.send(Server.cast.add(draft.id, Profile { name: " VICAR" })) fails e
      and e.message == "Another character has that name."
    as_vicar = Edit.of(niece.profile, Profile { name: "vicar" })
    expect ann.send(Server.cast.update(draft.id, niece.id, as_vicar)) fails e and e.kind is :invalid

    described = Profile { name: "Niece", about: "She inherits." }
    _ = ann.send(Server.cast.update(draft.id, niece.id, Edit.of(niece.profile, described)))
    expect draft.character("Niece").profile == described
  })
}

test "a name that only differs in its spaces is refused at its field, and so is “No one”" {
  play(() => {
    draft = listed_book()
    (ann, butler) = (draft.author, draft.character("Butler"))
    ann.send(Server.cast.add(draft.id, Profile { name: "Tom Reed" }))
    lookalikes: List<Name> = ["Tom  Reed", "tom\u{a0}reed", "No one", "no  ONE"]
    for name in lookalikes {
      expect ann.send(Server.cast.add(draft.id, Profile { name })) fails e and e.field == "name"
      renaming = Server.cast.update(draft.id, butler.id, Edit.of(butler.profile, Profile { name }))
      expect ann.send(renaming) fails e and e.field == "name"
    }

    ann.send(Server.cast.add(draft.id, Profile { name: "TomReed" }))
    ann.send(Server.cast.add(draft.id, Profile { name: "Nobody" }))
    expect draft.story().cast.map(character => character.profile.name)
      == ["Vicar", "Butler", "Niece", "Stranger", "Tom Reed", "TomReed", "Nobody"]
  })
}

// A name with its words in either case, and any kinds of space between and around them.
type Space = plain | no_break | narrow_no_break | figure | em | tab
type Words = tom_reed | tomreed | no_one | noone
data Spelling { words: Words, is_upper: Bool, ends: Space?, gap: Space, more_gap: Space? }

table text_of(space: Space?) -> Str {
  none                   => ""
  some(:plain)           => " "
  some(:no_break)        => "\u{a0}"
  some(:narrow_no_break) => "\u{202f}"
  some(:figure)          => "\u{2007}"
  some(:em)              => "\u{2003}"
  some(:tab)             => "\t"
}

fn Spelling.name(self) -> Name {
  spaced = @words.name.replace("_", "{text_of(@gap)}{text_of(@more_gap)}")
  cased = if @is_upper { spaced.upper_ascii() } else { spaced }
  Name.of("{text_of(@ends)}{cased}{text_of(@ends)}") else panic("it has a few letters")
}

// A first draft of Ann's with this cast, which has been saved without any check.
fn saved_with(profiles: [Profile]) -> State {
  cast =
    List.filled_by(profiles.size, i => Character { id: CharacterId("{i}"), profile: profiles[i] })
  var db = State {}
  db.drafts.put("first", Draft {
    place: :first(Book { title: "Fog", founder_id: "ann" }),
    reader_code: "1",
    story: Story { cast },
  })

  db
}

// Whether a change is saved. Otherwise it has to be refused at the name's field.
fn is_accepted(
  before: State,
  change: fn(edit State, edit Tx) fails CallError | error.Error,
) -> Bool {
  var db = copy before, tx = saved_state.fake_tx("ann", Moment.epoch())
  change(edit db, edit tx) catch refusal {
    expect refusal is CallError(reply) and reply.field == "name"
    return false
  }

  saved_state.run_rules(before, db, edit tx)
  expect tx.broken_rule is none
  true
}

fn accepts_edit(before: State, id: Text, from: Profile, to: Profile) -> Bool {
  is_accepted(before, (db, tx) => {
    _ = update(edit db, edit tx, "first", CharacterId(id), Edit.of(from, to))
  })
}

test "a new name is accepted exactly when its words aren't another choice's" (
  taken: Spelling,
  typed: Spelling,
) {
  (butler, profile) = (Profile { name: "Butler" }, Profile { name: typed.name() })
  before = saved_with([butler, Profile { name: taken.name() }])
  is_distinct = typed.words != taken.words and typed.words != :no_one
  expect is_accepted(before, (db, tx) => add(edit db, edit tx, "first", profile)) == is_distinct
  expect accepts_edit(before, "0", butler, profile) == is_distinct
}

test "a name that was saved earlier doesn't block other edits, but can't become another lookalike" {
  (saved, respelled) = each(
    (Profile { name: "No one" }, Profile { name: "NO ONE" }),
    (Profile { name: "Tom  Reed" }, Profile { name: "Tom Reed" }),
  )

  (tom, cook) = (Profile { name: "Tom Reed" }, Profile { name: "Cook" })
  before = saved_with([saved, tom])
  expect accepts_edit(before, "0", saved, Profile { ..saved, about: "A drifter" })
  expect accepts_edit(before, "1", tom, Profile { ..tom, about: "The boatman" })
  expect is_accepted(before, (db, tx) => add(edit db, edit tx, "first", cook))
  expect accepts_edit(before, "0", saved, cook)
  expect not accepts_edit(before, "0", saved, respelled)
}

test "a character may be renamed to another spelling of their own name" {
  tom = Profile { name: "tom  reed" }
  expect accepts_edit(saved_with([tom]), "0", tom, Profile { name: "Tom Reed" })
}

test "a character can't first appear in a chapter that has gone" {
  play(() => {
    draft = listed_book()
    last = draft.chapter(4)
    draft.author.send(Server.chapters.remove(draft.id, Seen.of(last)))
    cook = Profile { name: "Cook", enters: last.id }
    expect draft.author.send(Server.cast.add(draft.id, cook)) fails e
      and e.message == "That chapter has been removed."
  })
}

test "a draft has up to 100 characters" {
  play(() => {
    draft = listed_book()
    for n in 5..=100 {
      draft.author.send(Server.cast.add(draft.id, Profile { name: "Guest {n}" }))
    }

    expect draft.author.send(Server.cast.add(draft.id, Profile { name: "Gatecrasher" })) fails e
      and e.message == "A book can have up to 100 characters."
  })
}

test "an author removes a character" {
  play(() => {
    draft = listed_book()
    draft.author.send(Server.cast.remove(draft.id, Seen.of(draft.character("Butler"))))
    expect draft.story().cast.map(character => character.profile.name)
      == ["Vicar", "Niece", "Stranger"]
  })
}

test "a character whom a reader has named can't be removed" {
  play(() => {
    draft = open_book()
    draft.read_by("bo", ["Butler", "Vicar"])
    expect draft.author.send(
      Server.cast.remove(draft.id, Seen.of(draft.character("Butler")))
    ) fails e and e.message == "A reader has named Butler, who now has to stay in the book."
    draft.author.send(Server.cast.remove(draft.id, Seen.of(draft.character("Niece"))))
  })
}

test "a first appearance can be corrected, and only later reports and trails are held to it" {
  play(() => {
    draft = open_book()
    draft.lay_trail("Vicar", [1])
    (bo, vicar, trail) =
      (draft.read_by("bo", ["Vicar"]), draft.character("Vicar"), draft.solution().trails[0])
    late = Profile { name: "Vicar", about: "Back from the dead", enters: draft.chapter(4).id }
    _ = draft.author.send(Server.cast.update(draft.id, vicar.id, Edit.of(vicar.profile, late)))

    file = draft.author.send(Server.findings.casefile(draft.id))
    expect file.readings[0].named() == [vicar.id] and file.solution.trails == [trail]
    expect bo.send(Server.reading.notebook(draft.id)).entries[0].suspect_name == "Vicar"

    // Bo may stay with the vicar, but isn't sent the description, and can't come back to him early.
    expect not bo.post_call(Server.reading.notebook(draft.id)).contains("Back from the dead")
    bo.send(draft.reporting(2, "Butler"))
    expect bo.send(draft.reporting(3, "Vicar")) fails e
      and e.message == "That character isn't among this chapter's suspects."
    saving = Server.solutions.update_trail(draft.id, trail.id, Edit.of(trail.plant, trail.plant))
    expect draft.author.send(saving) fails e
      and e.message == "Readers can't name Vicar before chapter 4."

    // The old trail doesn't stand in the way of other changes to the solution.
    draft.mark_culprit("Niece")
    draft.lay_trail("Butler", [2])
  })
}

// ## Through the page

test "the findings still count a report and a trail from before a corrected first appearance"
    with test_tabs {
  play(() => {
    draft = open_book()
    draft.lay_trail("Stranger", [3])
    draft.read_by("bo", ["", "", "Stranger"])
    draft.set_entrance("Stranger", 4)
    tab = draft.open_findings()
    expect tab.texts(css(".camp h4, .trail .score"))
      == ["Stranger 1 of 1", "Won over 1 of 1 reader"]
  })
}

test "an author adds a latecomer, edits them and removes them" with test_tabs {
  play(() => {
    draft = listed_book()
    tab = draft.author.open_tab("/books/{draft.id}/manuscript")
    tab.type("New character", "Vicar")
    tab.click("Add character")
    expect tab.is_visible("Another character has that name.")
    tab.type("New character", "Cook")
    tab.type("First appears", "Chapter 2: The Will")
    tab.click("Add character")
    expect tab.texts(css(".cast .badge")) == ["From chapter 3", "From chapter 2"]

    tab.click("Edit Cook")
    tab.type("Name", "Mrs Pugh")
    tab.click("Save")
    tab.click("Remove Butler")
    tab.click("Remove")
    expect tab.texts(css(".cast strong")) == ["Vicar", "Niece", "Stranger", "Mrs Pugh"]
  })
}
