// Each reader's path through the book, and when they settled on the truth.
import fields
import extra/data_table
import /share/casefile { Casefile, Reading }
import /share/guess { Guess }
import ./legend { Legend }
import ./solving { Verdict }

// `index` is the reading's place in the casefile. The table sorts by the other fields.
pub data ReaderRow { id: Text, index: Int, name: Text, settled: Int?, switches: Int }

pub ReaderRow is fields.Fields

fn reader_rows(readings: [Reading], verdicts: [Verdict]) -> List<ReaderRow> {
  List.filled_by(readings.size, index => ReaderRow {
    id: readings[index].reader_id,
    index,
    name: readings[index].name,
    settled: verdicts.get(index)?.settled(),
    switches: switches(readings[index]),
  })
}

fn switches(reading: Reading) -> Int {
  named = reading.named()
  var count = 0
  for i in 1..named.size {
    if named[i] != named[i - 1] { count += 1 }
  }

  count
}

pub view ReaderTable(file: Casefile, colors: Legend, verdicts: List<Verdict>) {
  live rows = reader_rows(file.readings, verdicts)
  live columns = [
    data_table.column("name", "Reader", width: 160),
    data_table.column("path", "Whom they named", cell_class: "path-cell", has_data: false),
    data_table.column("switches", "Switches", width: 110),
    data_table.column("settled", "Settled on the truth", width: 230),
  ]
  live table =
    data_table.table(@rows, row => row.id, @columns, default_sort: "settled", is_paged: false)

  <section class="card stack">
    <hgroup>
      <h2>"Reader by reader"</h2>
      <p>
        "A taller block means a surer reader. The line runs from where they named the culprit and never switched again."
      </p>
    </hgroup>
    <data_table.Table table={@table} label="Readers" class="reader-table">
      view cell(row, field) {
        match field {
          "path" => if file.readings.get(row.index) is some(reading) {
            <Path
              reading={reading}
              colors={colors}
              chapter_count={file.chapter_count()}
              settled={row.settled}
            />
          }
          "settled" => <VerdictBadge
            verdict={verdicts.get(row.index)}
            reveal_chapter={file.reveal_chapter()}
          />
          else => "{@table.cell_text(row, field)}"
        }
      }
    </data_table.Table>
  </section>
}

pub view Path(reading: Reading, colors: Legend, chapter_count: Int, settled: Int?) {
  <span class="path">
    for i in 0..chapter_count {
      if reading.guesses.get(i) is some(guess) {
        swatch = colors.swatch(guess.suspect())
        description = describe(i + 1, swatch.name, guess)
        <span
          class="step tone-{swatch.tone}"
          class.settled={settled is some(chapter) and chapter <= i + 1}
          role="img"
          aria-label={description}
          data-tip={description}
        >
          <i style.height="{25 + 15 * (guess.suspicion?.sureness.level else 0)}%"></i>
        </span>
      } else {
        <span class="step unread"></span>
      }
    }
  </span>
}

fn describe(chapter: Int, name: Str, guess: Guess) -> Text {
  suspicion = guess.suspicion else return "Chapter {chapter}: {name}"
  "Chapter {chapter}: {name} ({suspicion.sureness.label.lower_ascii()})"
}

view VerdictBadge(verdict: Verdict?, reveal_chapter: Int) {
  <span class="verdict">
    match verdict {
      some(:solved(chapter)) => <span class="badge" class.primary={chapter < reveal_chapter}>
        "Solved at chapter {chapter}"
      </span>
      some(:on_track(chapter)) => "Since chapter {chapter}, so far"
      some(:missed) => "Didn't solve it"
      some(:searching) => "Not yet"
      none => "No culprit is marked"
    }
  </span>
}
