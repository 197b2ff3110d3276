// A draft's chapters, with the forms that add and change them.
import calls
import editing { Draft }
import icons { Icon }
import extra/sortable { Sortable }
import widgets/dialog
import ../../share/story { Chapter, max_chapters }
import ../../share/words { ChapterTitle }
import ../../src/chapters
import ./layout { Field, IconButton }
import ./wording { heading, title_or_number }

type ChapterCount = Int where 1 <= it <= max_chapters, "Choose a number from 1 to 200."

pub view ChapterList(draft_id: Str, chapters: List<Chapter>, read_count: Int) {
  live numbered = with_numbers(chapters)

  <section class="card stack">
    <hgroup>
      <h2>"Chapters"</h2>
      <p>
        "List them as they are on paper. Readers report after each one. "
        "Every chapter needs a title if the paper's numbers differ from the list's."
      </p>
    </hgroup>
    if read_count > 0 {
      <small class="muted">"A chapter that has reports keeps its place."</small>
      <ul class="read-chapters" aria-label="Chapters that have reports">
        for row in @numbered if row.number <= read_count key row.chapter.id {
          <li>
            <span><Icon name={icons.lock}/></span>
            <ChapterRow draft_id={draft_id} number={row.number} chapter={row.chapter} is_read/>
          </li>
        }
      </ul>
    }
    <Sortable
      class="chapters"
      items={@numbered.filter(row => row.number > read_count)}
      id={row => row.chapter.id}
      name={row => heading(row.number, row.chapter.title)}
      label="Chapters"
      by_handle_only
      on.move={await Server.chapters.move(draft_id, value.id, value.before)}
    >
      view row(row) {
        <ChapterRow draft_id={draft_id} number={row.number} chapter={row.chapter}/>
      }
    </Sortable>
    <NewChapters draft_id={draft_id}/>
  </section>
}

data Numbered { number: Int, chapter: Chapter }

fn with_numbers(chapters: [Chapter]) -> List<Numbered> {
  List.filled_by(chapters.size, i => Numbered { number: i + 1, chapter: chapters[i] })
}

view ChapterRow(draft_id: Str, number: Int, chapter: Chapter, is_read: Bool = false) {
  live decision = calls.deciding_on(chapter)
  var is_editing = false

  <div class="chapter">
    <span class="numeral">{number}</span>
    if @is_editing {
      <TitleEditor draft_id={draft_id} chapter={chapter} on.close={@is_editing = false}/>
    } else {
      <p class.muted={chapter.title.is_blank()}>{title_or_number(number, chapter.title)}</p>
      <IconButton
        icon={icons.pencil}
        label="Retitle chapter {number}"
        on.click={@is_editing = true}
      />
      <IconButton
        icon={icons.trash_2}
        label="Remove chapter {number}"
        disabled={is_read}
        on.click={
          question: Text = "Remove {heading(number, chapter.title)}?"
          if await dialog.confirm(question, accept: "Remove", is_destructive: true) {
            await Server.chapters.remove(draft_id, @decision.seen)
          }
        }
      />
    }
  </div>
}

view TitleEditor(draft_id: Str, chapter: Chapter, on.close) {
  var typed = Draft.of(chapter.title)

  <form
    class="row"
    edits={edit @typed}
    key={chapter.id}
    on.submit={
      await Server.chapters.retitle(draft_id, chapter.id, form)
      on.close()
    }
  >
    <div><input aria-label="Chapter title" value={edit @typed} autofocus/></div>
    <button>"Save"</button>
    <button type="button" class="ghost" on.click={on.close()}>"Cancel"</button>
  </form>
}

view NewChapters(draft_id: Str) {
  var has_titles = true

  fn add_titled(titles: Text) { await Server.chapters.add(draft_id, read_titles(titles)) }

  fn add_numbered(count: ChapterCount) {
    await Server.chapters.add(draft_id, List.filled(count, ""))
  }

  if @has_titles {
    <form
      on.submit={
        await add_titled(form)
        form.reset()
      }
    >
      <div>
        <label>
          "New chapters"
          <textarea name="titles" rows="3" placeholder="One title on each line" required></textarea>
        </label>
      </div>
      <div class="row">
        <button><Icon name={icons.plus}/>"Add chapters"</button>
        <button type="button" class="link" on.click={@has_titles = false}>
          "Mine only have numbers"
        </button>
      </div>
    </form>
  } else {
    <form
      on.submit={
        await add_numbered(form)
        form.reset()
      }
    >
      <Field label="How many chapters to add" name="count" inputmode="numeric" required autofocus/>
      <div class="row">
        <button><Icon name={icons.plus}/>"Add chapters"</button>
        <button type="button" class="link" on.click={@has_titles = true}>"Mine have titles"</button>
      </div>
    </form>
  }
}

fn read_titles(typed: Str) -> List<ChapterTitle> {
  lines = typed.lines().filter(line => not line.is_blank())
  if lines.is_empty() {
    fail calls.invalid("Enter at least one title.", field: "titles")
  }

  lines.map(
    line => ChapterTitle.of(line.trim())
      else fail calls.invalid("Keep each title to 120 characters.", field: "titles")
  )
}
