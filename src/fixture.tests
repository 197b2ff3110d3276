// The books that scenes begin with, and steps that they share.
import calls { Edit, ExportCall }
import test_tabs { BrowserTab }
import server/scenarios { TestClient }
import ../share/guess { Guess, Sureness, Suspicion }
import ../share/solution { Ending, Plant, Solution, Trail }
import ../share/story { Chapter, Character, Profile, Story }
import ../share/words { Name }
import ./account { joined }
import ./authors
import ./books
import ./cast
import ./chapters
import ./drafts
import ./joining
import ./readers
import ./reading
import ./solutions

// One draft of a book, with the author who started it. A function that's named for a book starts
// one, and returns its first draft.
pub data TestDraft { id: Text, author: TestClient }

// It has four chapters and four characters, of whom the Stranger only appears in chapter 3.
pub fn listed_book(author_name: Str = "ann") -> TestDraft {
  author = joined(author_name)
  draft = TestDraft { id: author.send(Server.books.start("Death of {author_name}")), author }
  draft.author.send(Server.chapters.add(draft.id, ["Arrival", "The Will", "Low Tide", "Unmasked"]))
  stranger = Profile { name: "Stranger", enters: draft.chapter(3).id }
  for name in ["Vicar", "Butler", "Niece"] {
    draft.author.send(Server.cast.add(draft.id, Profile { name }))
  }

  draft.author.send(Server.cast.add(draft.id, stranger))
  draft
}

pub fn TestDraft.story(self) -> Story { @author.send(Server.books.manuscript(@id)).story }

pub fn TestDraft.chapter(self, number: Int) -> Chapter { @story().chapters[number - 1] }

pub fn TestDraft.character(self, name: Str) -> Character {
  @story().cast.first_where(character => character.profile.name == name) else panic("no {name}")
}

pub fn TestDraft.titles(self) -> List<Text> { @story().chapters.map(chapter => chapter.title) }

pub fn TestDraft.set_entrance(self, name: Str, number: Int) {
  Character { id, profile } = @character(name)
  change = Edit.of(profile, Profile { ..profile, enters: @chapter(number).id })
  _ = @author.send(Server.cast.update(@id, id, change))
}

pub fn TestDraft.solution(self) -> Solution { @author.send(Server.solutions.get(@id)) }

pub fn TestDraft.marking_culprit(
  self,
  name: Str,
  reveal_chapter: Int? = none,
) -> ExportCall<Ending> {
  revealed_in = reveal_chapter.map(number => @chapter(number).id)
  ending = Ending { culprit: @character(name).id, revealed_in }
  Server.solutions.set_ending(@id, Edit.of(@solution().ending, ending))
}

pub fn TestDraft.mark_culprit(self, name: Str, reveal_chapter: Int? = none) {
  _ = @author.send(@marking_culprit(name, reveal_chapter: reveal_chapter))
}

pub fn TestDraft.lay_trail(self, name: Str, numbers: [Int], clue: Text = "") {
  plant = Plant { suspect: @character(name).id, chapters: numbers.map(n => @chapter(n).id), clue }
  @author.send(Server.solutions.add_trail(@id, plant))
}

pub fn TestDraft.edit_trail(self, position: Int, name: Str, numbers: [Int]) {
  Trail { id, plant } = @solution().trails[position]
  changed = Plant {
    ..plant,
    suspect: @character(name).id,
    chapters: numbers.map(n => @chapter(n).id),
  }

  _ = @author.send(Server.solutions.update_trail(@id, id, Edit.of(plant, changed)))
}

// This has to be draft 1, whose id is the one that an invitation is accepted by.
pub fn TestDraft.add_coauthor(self, name: Str) -> TestClient {
  coauthor = joined(name)
  @author.send(Server.authors.invite(@id, address_of(name)))
  _ = coauthor.send(Server.authors.accept(@id))
  coauthor
}

pub fn TestDraft.next_draft(self) -> TestDraft {
  TestDraft { ..self, id: @author.send(Server.drafts.start_next(@id)) }
}

pub fn TestDraft.open_next_draft(self) -> TestDraft {
  draft = @next_draft()
  draft.set_open(true)
  draft
}

pub fn address_of(name: Str) -> Text { "{name}@example.com" }

pub fn TestDraft.open_findings(self) -> BrowserTab { @author.open_tab("/books/{@id}") }

pub fn TestDraft.open_solution(self) -> BrowserTab { @author.open_tab("/books/{@id}/solution") }

pub fn TestDraft.open_comparison(self) -> BrowserTab { @author.open_tab("/books/{@id}/compare") }

pub fn TestDraft.open_reading(self, reader: TestClient) -> BrowserTab {
  reader.open_tab("/read/{@id}")
}

pub fn TestDraft.code(self) -> Text { @author.send(Server.readers.panel(@id)).code }

pub fn TestDraft.set_open(self, is_open: Bool) {
  @author.send(Server.readers.set_open(@id, is_open))
}

pub fn TestDraft.add_reader(self, name: Str) -> TestClient {
  reader = joined(name)
  @admit(reader)
  reader
}

pub fn TestDraft.admit(self, reader: TestClient) { _ = reader.send(Server.joining.join(@code())) }

pub fn TestDraft.reader_id(self, name: Str) -> Text {
  everyone = @author.send(Server.readers.panel(@id)).readers
  everyone.first_where(reader => reader.name == name)?.id else panic("no {name}")
}

pub fn TestDraft.set_removed(self, name: Str, is_removed: Bool) {
  @author.send(Server.readers.set_removed(@id, @reader_id(name), is_removed))
}

// The same book, taking reports.
pub fn open_book(author_name: Str = "ann") -> TestDraft {
  draft = listed_book(author_name: author_name)
  draft.set_open(true)
  draft
}

// A report that names a character, or no one if `name` is "".
pub fn TestDraft.reporting(
  self,
  number: Int,
  name: Str,
  sureness: Sureness = :hunch,
  note: Text = "",
) -> ExportCall<()> {
  suspicion = if name == "" { none } else { Suspicion { suspect: @character(name).id, sureness } }
  Server.reading.report(@id, @chapter(number).id, Guess { suspicion, note })
}

// Adds a reader, who names these suspects after the first chapters.
pub fn TestDraft.read_by(self, name: Str, suspects: [Str]) -> ignorable TestClient {
  reader = @add_reader(name)
  @report_as(reader, suspects)
  reader
}

pub fn TestDraft.report_as(self, reader: TestClient, suspects: [Str], from: Int = 1) {
  for i, suspect in suspects { reader.send(@reporting(from + i, suspect)) }
}

// It's taking reports, and has no solution yet.
pub fn book_with(chapter_count: Size, names: [Name]) -> TestDraft {
  author = joined("ann")
  draft = TestDraft { id: author.send(Server.books.start("Fog")), author }
  draft.author.send(Server.chapters.add(draft.id, List.filled(chapter_count, "")))
  for name in names {
    draft.author.send(Server.cast.add(draft.id, Profile { name }))
  }

  draft.set_open(true)
  draft
}

pub const three_suspects: List<Name> = ["Dr Lorne", "Mrs Finch", "Tom Reed"]

// It's taking reports on six chapters. Dr Lorne did it, and all three are there from the start.
pub fn six_chapter_book(reveal_chapter: Int? = none) -> TestDraft {
  draft = book_with(6, three_suspects)
  draft.mark_culprit("Dr Lorne", reveal_chapter: reveal_chapter)
  draft
}

// A reader's suspects in that book, given a letter for each report.
pub fn naming(letters: Str) -> List<Str> { letters.bytes.map(letter => suspect_for(letter)) }

table suspect_for(letter: u8) -> Str {
  'L'  => "Dr Lorne"
  'F'  => "Mrs Finch"
  'T'  => "Tom Reed"
  'C'  => "Mrs Crane"  // Mrs Finch, once she's renamed.
  '-'  => ""
  else => panic("no suspect has that letter")
}
