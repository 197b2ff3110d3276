// Each reader's path through the draft, and when they settled on the truth.
import fields
import extra/data_table
import ./draft_findings { DraftFindings }
import ./path { Path, switches }
import ./solving { Verdict }

// `index` is the reading's place in the casefile. The table sorts by the other fields.
pub data ReaderRow { id: Text, index: Int, name: Text, settled: Int?, switches: Int }

pub ReaderRow is fields.Fields

fn reader_rows(found: DraftFindings) -> List<ReaderRow> {
  readings = found.file.readings
  List.filled_by(readings.size, index => ReaderRow {
    id: readings[index].reader_id,
    index,
    name: readings[index].name,
    settled: found.verdicts.get(index)?.settled(),
    switches: switches(readings[index].guesses),
  })
}

pub view ReaderTable(found: DraftFindings) {
  live rows = reader_rows(found)
  live columns = [
    data_table.column("name", "Reader", width: 160),
    data_table.column("path", "Whom they named", cell_class: "path-cell", has_data: false),
    data_table.column("switches", "Switches", width: 110),
    data_table.column("settled", "Settled on the truth", width: 230),
  ]
  live table =
    data_table.table(@rows, row => row.id, @columns, default_sort: "settled", is_paged: false)

  <section class="card stack">
    <hgroup>
      <h2>"Reader by reader"</h2>
      <p>
        "A taller block means a surer reader. The line runs from where they named the culprit and never switched again."
      </p>
    </hgroup>
    <data_table.Table table={@table} label="Readers" class="reader-table">
      view cell(row, field) {
        match field {
          "path" => if found.file.readings.get(row.index) is some(reading) {
            <Path
              guesses={reading.guesses}
              colors={found.colors}
              chapter_count={found.file.chapter_count()}
              settled={row.settled}
            />
          }
          "settled" => <VerdictBadge
            verdict={found.verdicts.get(row.index)}
            reveal_chapter={found.file.reveal_chapter()}
          />
          else => "{@table.cell_text(row, field)}"
        }
      }
    </data_table.Table>
  </section>
}

view VerdictBadge(verdict: Verdict?, reveal_chapter: Int) {
  <span class="verdict">
    match verdict {
      some(:solved(chapter)) => <span class="badge" class.primary={chapter < reveal_chapter}>
        "Solved at chapter {chapter}"
      </span>
      some(:on_track(chapter)) => "Since chapter {chapter}, so far"
      some(:missed) => "Didn't solve it"
      some(:searching) => "Not yet"
      none => "No culprit is marked"
    }
  </span>
}
