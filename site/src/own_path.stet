// A reader's own path through a draft. It's worked out from their notebook alone, which holds no
// secret, so it looks the same whether they're right or wrong.
import ../../src/reading { Notebook }
import ./findings/chart { LegendList }
import ./findings/legend { Legend }
import ./findings/path { Path, switches }

pub view OwnPath(notebook: Notebook) {
  live guesses = notebook.entries.map(entry => entry.guess)
  live colors = Legend.of_notebook(notebook.entries)

  <section class="card stack own-path">
    <hgroup>
      <h2>"Your path"</h2>
      <p>"A taller block means that you were surer."</p>
    </hgroup>
    <Path
      guesses={@guesses}
      colors={@colors}
      chapter_count={notebook.chapter_count}
      settled={none}
    />
    <LegendList colors={@colors}/>
    <p class="summary"><span>{switches_text(switches(@guesses))}</span></p>
  </section>
}

fn switches_text(count: Int) -> Text {
  if count == 0 { "No switches" } else { count.with_noun("switch", "switches") }
}
