// The readers who know an earlier draft. They get no verdict, since they may remember the culprit.
import /share/casefile { Casefile, Reading }
import ./legend { Legend, LegendList }
import ./path { Path }

pub view ReturningReaders(file: Casefile) {
  live colors = Legend(Casefile { ..file, readings: file.returning }, beside: file)

  <section class="card stack returning">
    <hgroup>
      <h2>"Returning readers"</h2>
      <p>"They've reported on an earlier draft, so they count in none of these findings."</p>
    </hgroup>
    <ul class="list">
      for reading in file.returning {
        <ReturningReader reading={reading} colors={@colors} chapter_count={file.chapter_count()}/>
      }
    </ul>
    <LegendList colors={@colors}/>
  </section>
}

view ReturningReader(reading: Reading, colors: Legend, chapter_count: Int) {
  <li>
    <div class="reader">
      <strong>{reading.name}</strong>
      if reading.guesses.is_empty() {
        <small>"No reports yet"</small>
      } else {
        <Path
          guesses={reading.guesses}
          colors={colors}
          chapter_count={chapter_count}
          settled={none}
        />
      }
      for i, guess in reading.guesses if not guess.note.is_blank() key i {
        <div>
          <small>"Chapter {i + 1}: {colors.swatch(guess.suspect()).name}"</small>
          <q>{guess.note}</q>
        </div>
      }
    </div>
  </li>
}
