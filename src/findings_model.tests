// Made-up books go through the real server and page, and each figure on the findings and on the
// readers' own paths is compared with a slow, plain model. That's written from README.md and
// NOTES.md, and calls none of the page's code.
import random
import test_tabs { BrowserTab, css }
import server/scenarios { TestClient }
import ../share/guess { Sureness }
import ./fixture { book_with, TestDraft }
import ./main { play }
import ./screens { headline_now, legend_on, line_now, summary_on }

with scenarios

const culprit = "Niece"
const no_one = "No one"
const innocents: List<Text> = ["Vicar", "Butler"]
const suspects: List<Text> = ["Niece", "Vicar", "Butler", "No one"]  // in the legend's order

data Answer { suspect: Text, sureness: Sureness }
data ModelReader { name: Text, answers: List<Answer> }
data ModelTrail { suspect: Text, chapters: List<Int> }

data ModelDraft {
  chapter_count: Int,
  reveal_chapter: Int,
  is_reveal_marked: Bool,
  readers: List<ModelReader>,
  trails: List<ModelTrail>,
}

// ## Making up a book

// Generated lists are mostly short, and these have to be long enough for a reader to switch twice.
fn made_up_book(seed: Int) -> ModelDraft {
  var rng = random.new(seed), readers = List<ModelReader>(), trails = List<ModelTrail>()
  chapter_count = 5 + rng.below(5)
  for name in ["bo", "cy", "di", "ed", "flo"] {
    count = if rng.below(3) == 0 { 1 + rng.below(chapter_count) } else { chapter_count }
    insight = 1 + rng.below(2 * chapter_count)
    var answers = List<Answer>(), suspect = suspects[rng.below(4)]
    for number in 1..=count {
      if rng.below(3) > 0 { suspect = suspects[rng.below(4)] }
      if number >= insight { suspect = culprit }
      answers.push(Answer { suspect, sureness: Sureness.all[rng.below(5)] })
    }

    readers.push(ModelReader { name, answers })
  }

  for _ in 0..6 {
    var numbers = List.filled_by(chapter_count, i => i + 1)
    rng.shuffle(edit numbers)
    numbers.truncate(1 + rng.below(4))
    trails.push(ModelTrail { suspect: innocents[rng.below(2)], chapters: numbers })
  }

  reveal_chapter = chapter_count - rng.below(3)
  is_reveal_marked = reveal_chapter < chapter_count or rng.below(2) == 0
  ModelDraft { chapter_count, reveal_chapter, is_reveal_marked, readers, trails }
}

// The same book with an earlier reveal. From the chapter before that, readers often choose no one.
fn book_with_closed_case(seed: Int) -> ModelDraft {
  var rng = random.new(seed), model = made_up_book(seed)
  if model.is_reveal_marked { model.reveal_chapter -= rng.below(2) }
  first = model.reveal_chapter - 1
  for edit reader in model.readers {
    insight = 1 + rng.below(first + 1)
    for i, edit answer in reader.answers {
      if i + 1 >= insight and rng.below(8) > 0 { answer.suspect = culprit }
      if i + 1 >= first and rng.below(if i + 1 == first { 5 } else { 2 }) == 0 {
        answer.suspect = no_one
      }
    }
  }

  model
}

// It also returns a client for each of the model's readers.
fn put_on_server(model: ModelDraft) -> (TestDraft, List<TestClient>) {
  draft = book_with(model.chapter_count, ["Vicar", "Niece", "Butler"])
  marked = if model.is_reveal_marked { model.reveal_chapter } else { none }
  draft.mark_culprit(culprit, reveal_chapter: marked)
  for trail in model.trails { draft.lay_trail(trail.suspect, trail.chapters) }
  var clients = List<TestClient>()
  for reader in model.readers {
    client = draft.add_reader(reader.name)
    for i, answer in reader.answers {
      name = if answer.suspect == no_one { "" } else { answer.suspect }
      client.send(draft.reporting(i + 1, name, sureness: answer.sureness))
    }

    clients.push(client)
  }

  // Neither of these two counts.
  draft.read_by("gus", [])
  draft.read_by("hal", ["Niece", "Vicar"])
  draft.set_removed("hal", true)
  (draft, clients)
}

// ## The model

fn up_to(last: Int) -> List<Int> { List.filled_by(last, i => i + 1) }

// This is "" for a chapter that they haven't reported on.
fn ModelReader.after(self, chapter: Int) -> Text { @answers.get(chapter - 1)?.suspect else "" }

fn ModelReader.settled(self) -> Int? {
  up_to(@answers.size).first_where(n => @answers[n - 1..].all(it => it.suspect == culprit))
}

fn ModelReader.won_at(self, trail: ModelTrail) -> Int? {
  up_to(@answers.size).first_where(n => {
    trail.chapters.has(n) and @after(n) == trail.suspect and @after(n - 1) != trail.suspect
  })
}

fn counted(count: Int, noun: Str) -> Text { "{count} {noun}{if count == 1 { "" } else { "s" }}" }

fn leak_in(model: ModelDraft) -> Int? {
  finished = model.readers.filter(it => it.answers.size == model.chapter_count)
  solves = finished.filter_map(it => it.settled())
  if finished.is_empty() { return none }
  up_to(model.reveal_chapter - 1).first_where(n => 2 * solves.count(at => at <= n) >= finished.size)
}

// The book as it would be if nobody had given up their suspect from the reveal on.
fn had_they_kept(take model: ModelDraft) -> ModelDraft {
  first = model.reveal_chapter
  for edit reader in model.readers {
    for n in first..=reader.answers.size {
      if reader.after(n) == no_one { reader.answers[n - 1].suspect = reader.after(n - 1) }
    }
  }

  model
}

fn expected_headline(model: ModelDraft) -> List<Text> {
  finished = model.readers.filter(it => it.answers.size == model.chapter_count)
  (solves, reveal_at) = (finished.filter_map(it => it.settled()), model.reveal_chapter)
  early = solves.count(n => n < reveal_at)
  of_finished = "of {counted(finished.size, "finished reader")}"
  leak = leak_in(model)
  still_reading = model.readers.size - finished.size
  the_solution = if still_reading > finished.size { "So far, the solution" } else { "The solution" }
  var lines: List<Text> = if finished.is_empty() {
    on_track = model.readers.count(it => it.settled() is not none)
    [
      "Too early to tell",
      "Nobody has finished yet. Niece is the latest suspect of {on_track} of 5 readers.",
    ]
  } else if leak is some(n) {
    [
      "{the_solution} leaks in chapter {n}",
      "By then, {solves.count(at => at <= n)} {of_finished} had settled on Niece for good. "
        + "That's {counted(reveal_at - n, "chapter")} before the reveal.",
    ]
  } else {
    [
      "{the_solution} holds until the reveal",
      "{early} {of_finished} settled on Niece before chapter {reveal_at}.",
    ]
  }

  if leak_in(had_they_kept(model)) is some(n) and n < (leak else reveal_at) {
    lines.push(
      "Some readers chose “No one” from the reveal on. "
        + "Had they kept their suspect, the solution would leak in chapter {n}."
    )
  }

  if not finished.is_empty() and still_reading > finished.size {
    lines.push("{still_reading} of 5 readers are still reading, so this may change.")
  }

  if not finished.is_empty() and not model.is_reveal_marked {
    lines.push(
      "This takes the last chapter, {model.chapter_count}, as the reveal. Mark the reveal under Solution."
    )
  }

  totals = [early, solves.size - early, finished.size - solves.size, 5 - finished.size]
  lines + totals.map(total => "{total}")
}

// Their name, how often they switched, and their verdict.
fn expected_row(model: ModelDraft, reader: ModelReader) -> List<Text> {
  switches = up_to(reader.answers.size - 1).count(n => reader.after(n) != reader.after(n + 1))
  verdict: Text = match (reader.settled(), reader.answers.size == model.chapter_count) {
    (some(n), true) => "Solved at chapter {n}"
    (some(n), false) => "Since chapter {n}, so far"
    (none, true) => "Didn't solve it"
    (none, false) => "Not yet"
  }

  [reader.name, "{switches}", verdict]
}

// The chapters that their own line runs under.
fn expected_line(model: ModelDraft, reader: ModelReader) -> List<Int> {
  last = reader.after(model.chapter_count)
  if last == "" or last == no_one { return [] }
  up_to(model.chapter_count).filter(n => reader.answers[n - 1..].all(it => it.suspect == last))
}

fn expected_summary(model: ModelDraft, reader: ModelReader) -> List<Text> {
  switches: Text = match expected_row(model, reader)[1] {
    "0" => "No switches"
    "1" => "1 switch"
    count => "{count} switches"
  }

  last = reader.after(model.chapter_count)
  if last == "" { return [switches] }
  if last == no_one { return [switches, "You ended with no suspect."] }
  [switches, "You settled on {last} at chapter {expected_line(model, reader)[0]}."]
}

fn expected_legend(reader: ModelReader) -> List<Text> {
  named = suspects.filter(name => reader.answers.any(it => it.suspect == name))
  named.sorted_by(
    name => (name == no_one, reader.answers.find_where(it => it.suspect == name) else 0)
  )
}

fn expected_card(model: ModelDraft, trail: ModelTrail) -> List<Text> {
  var reached = 0, winners = List<Text>(), longest = 0, lured = 0, already = 0, partway = 0
  for reader in model.readers {
    if trail.chapters.all(n => reader.after(n) == "") { continue }
    reached += 1
    if reader.won_at(trail) is some(n) {
      winners.push(reader.name)
      rest = reader.answers[n - 1..]
      longest = max(longest, rest.find_where(it => it.suspect != trail.suspect) else rest.size)
      if reader.after(n - 1) == culprit { lured += 1 }
    } else if trail.chapters.any(n => reader.after(n) == trail.suspect) {
      already += 1
    } else if trail.chapters.any(n => reader.after(n) == "") {
      partway += 1
    }
  }

  if reached == 0 { return [trail.suspect, "Nobody has got this far yet."] }
  var lines: List<Text> = [trail.suspect, "Won over {winners.size} of {counted(reached, "reader")}"]
  if winners.pop() is some(last) {
    others: Text = if winners.is_empty() { "" } else { "{winners.join(", ")} and " }
    lines.push("{others}{last} fell for it.")
    lines.push("Its longest hold was {counted(longest, "chapter")}.")
  }

  if lured > 0 { lines.push("It drew {lured} away from the culprit.") }
  if already > 0 { lines.push("{already} already suspected {trail.suspect}.") }
  if partway == 1 { lines.push("1 still has some of it to read.") }
  if partway > 1 { lines.push("{partway} still have some of it to read.") }
  lines
}

fn expected_camps(model: ModelDraft, chapter: Int) -> List<Text> {
  reported = model.readers.count(it => it.after(chapter) != "")
  sizes = suspects.map(name => (copy name, model.readers.count(it => it.after(chapter) == name)))
  largest_first = sizes.filter(((_, size)) => size > 0).sorted_by(((_, size)) => -size)
  largest_first.map(((name, size)) => "{name} {size} of {reported}")
}

// In fifths of a reader, for each chapter that anyone has reported on.
fn expected_band(model: ModelDraft, suspect: Str, is_weighted: Bool) -> List<Int> {
  read = up_to(model.chapter_count).filter(n => model.readers.any(it => it.after(n) != ""))
  read.map(n => {
    said = model.readers.filter(it => it.after(n) == suspect).map(it => it.answers[n - 1])
    if not is_weighted { return 5 * said.size }
    if suspect == no_one { 0 } else { said.sum(it => Int(it.sureness) + 1) }
  })
}

// ## Comparing

// A band's path passes the middle of each chapter twice: along its top, and back along its floor.
fn thickness_of(tab: BrowserTab, suspect: Str, chapter: Int) -> Int {
  band = css(".band[data-name='{suspect}']")
  if tab.count(band) == 0 { return 0 }
  var heights = List<Int>(), height = 0
  for step in (tab.attribute(band, "d") else "").words() {
    (across, down) = step.cut(',')
    height = down?.to_int() else height
    if across == "{10 * chapter - 5}" or across == "H{10 * chapter - 5}" { heights.push(height) }
  }

  heights[1] - heights[0]
}

type Seed = Int where 0 <= it < 24

test "every figure on the findings agrees with a plain model" (seed: Seed) with test_tabs {
  set_time_limit(5m)
  play(() => {
    model = made_up_book(seed)
    (draft, _) = put_on_server(model)
    tab = draft.open_findings()
    expect headline_now(tab) == expected_headline(model)

    cells = tab.texts(css(".reader-table tbody td:not(.path-cell)"))
    expect cells.chunks(3).map(row => row.list()).sorted()
      == model.readers.map(reader => expected_row(model, reader))

    in_order = model.trails.sorted_by(trail => trail.chapters.min() else 0)
    expect tab.texts(css(".trail h3, .trail .score, .trail li"))
      == in_order.flat_map(trail => expected_card(model, trail))

    for chapter in 1..=model.chapter_count {
      tab.click("Chapter {chapter}")
      expect tab.texts(css(".camp h4")) == expected_camps(model, chapter)
    }

    for is_weighted in [false, true] {
      if is_weighted { tab.click("Weighted by sureness") }
      for suspect in suspects {
        expected = expected_band(model, suspect, is_weighted)
        expect up_to(expected.size).map(n => thickness_of(tab, suspect, n)) == expected
      }
    }
  })
}

test "however readers choose no one around the reveal, the headline tells of the earliest leak" (
  seed: Seed,
) with test_tabs {
  set_time_limit(5m)
  play(() => {
    model = book_with_closed_case(seed)
    (draft, _) = put_on_server(model)
    expect headline_now(draft.open_findings()) == expected_headline(model)
  })
}

test "those books have leaks that are hidden, that seem later, that show and that aren't there" {
  models = List.filled_by(24, seed => book_with_closed_case(seed))
  leaks = models.map(model => (leak_in(model), leak_in(had_they_kept(model))))
  expect leaks.any(it => it is (none, some(_))) and leaks.any(it => it is (none, none))
  expect leaks.any(it => it is (some(shown), some(kept)) and kept < shown)
  expect leaks.any(it => it is (some(shown), some(kept)) and kept == shown)
}

// What each place in a path says, and how tall its block is.
fn places_in(tab: BrowserTab, within: Str) -> List<Text> {
  up_to(tab.count(css("{within} .step"))).map(n => {
    place = "{within} .step:nth-child({n})"
    label = tab.attribute(css(place), "aria-label") else return Text("empty")
    "{label} {tab.attribute(css("{place} i"), "style") else never}"
  })
}

test "each reader's own path agrees with the authors' row, and with a plain model" (seed: Seed)
    with test_tabs {
  set_time_limit(5m)
  play(() => {
    model = made_up_book(seed)
    (draft, clients) = put_on_server(model)
    findings = draft.open_findings()
    rows =
      findings.texts(css(".reader-table tbody td:not(.path-cell)")).chunks(3).map(it => it.list())
    for r, reader in model.readers {
      tab = draft.open_reading(clients[r])
      expect summary_on(tab) == expected_summary(model, reader)
      expect line_now(tab) == expected_line(model, reader)
      expect legend_on(tab) == expected_legend(reader)

      position = rows.find(expected_row(model, reader)) else panic("the authors' row differs")
      places = places_in(tab, ".own-path")
      expect places
        == places_in(findings, ".reader-table tr:nth-child({position + 1} of :has(.path))")
      expect places.size == model.chapter_count
      for i, answer in reader.answers {
        expect places[i].starts_with("Chapter {i + 1}: {answer.suspect} ")
      }

      tab.close()
    }
  })
}
