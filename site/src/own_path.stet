// A reader's own path through a draft. It's worked out from their notebook alone, which holds no
// secret, so it looks the same whether they're right or wrong.
import ../../share/story { CharacterId }
import ../../src/reading { Notebook }
import ./findings/legend { Legend, LegendList }
import ./findings/path { Path, switches }
import ./findings/solving { settled_at }

pub view OwnPath(notebook: Notebook) {
  live guesses = notebook.entries.map(entry => entry.guess)
  live colors = Legend.of_notebook(notebook.entries)
  live ending = ending_of(notebook)

  <section class="card stack own-path">
    <hgroup>
      <h2>"Your path"</h2>
      <p>"A taller block means that you were surer."</p>
    </hgroup>
    <Path
      guesses={@guesses}
      colors={@colors}
      chapter_count={notebook.chapter_count}
      settled={if @ending is :settled(_, chapter) { chapter } else { none }}
      wraps={true}
    />
    <LegendList colors={@colors}/>
    <p class="summary">
      <span>{switches_text(switches(@guesses))}</span>
      match @ending {
        :settled(suspect, chapter) => <strong>
          "You settled on {@colors.swatch(suspect).name} at chapter {chapter}."
        </strong>
        :no_suspect => <strong>"You ended with no suspect."</strong>
        :unfinished => {}
      }
    </p>
  </section>
}

fn switches_text(count: Int) -> Text {
  if count == 0 { "No switches" } else { count.with_noun("switch", "switches") }
}

type PathEnding = settled(suspect: CharacterId, chapter: Int) | no_suspect | unfinished

// They settle on their own last suspect. The authors' line is only for the culprit, so it would
// tell them who did it.
fn ending_of(notebook: Notebook) -> PathEnding {
  spec entries = notebook.entries
  claim (result is :unfinished) == (entries.size < notebook.chapter_count)
  claim (result is :no_suspect)
    == (entries.size >= notebook.chapter_count and entries.last()?.guess.suspicion is none)

  // They named that suspect from that chapter to the end, and not in the chapter before.
  claim if result is :settled(id, chapter) {
    1 <= chapter <= entries.size
      and (every i in chapter - 1..entries.size { entries[i].guess.suspicion?.suspect == id })
      and (chapter == 1 or entries[chapter - 2].guess.suspicion?.suspect != id)
  }

  if notebook.entries.size < notebook.chapter_count { return :unfinished }
  suspect = notebook.entries.last()?.guess.suspect() else return :no_suspect
  named = notebook.entries.map(entry => entry.guess.suspect())
  :settled(suspect, settled_at(named, suspect) else panic("their last report names them"))
}
