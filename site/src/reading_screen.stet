// A test reader's screen: the question about their next chapter, and what they've said so far.
import icons { Icon }
import ../../share/reader_status { ReaderStatus }
import ../../share/story { ChapterId }
import ../../src/reading { Entry, Notebook }
import ./layout { Shell }
import ./own_path { OwnPath }
import ./report_form { ReportForm }
import ./sureness_dots { SurenessDots }
import ./wording { heading, listed, next_chapter }

view ReadingScreen(draft_id: Text) at "/read/{draft_id}" in Shell {
  live notebook = await Server.reading.notebook(draft_id)
  live reported = @notebook.entries.size

  // A chapter's new characters could spoil it, so the form waits until it's read.
  var finished_chapter: ChapterId? = none

  <title>{@notebook.title}</title>
  <main class="flow reading">
    <hgroup>
      <h1>{@notebook.title}</h1>
      <p>"by {listed(@notebook.authors)}"</p>
    </hgroup>
    if @notebook.chapter_count > 0 {
      <label class="progress">
        "{@reported} of {@notebook.chapter_count.with_noun("chapter", "chapters")} reported"
        <progress value={@reported} max={@notebook.chapter_count}></progress>
      </label>
    }
    <div id="next-step" tabindex="-1">
      if @notebook.question is some(question) {
        if @finished_chapter == question.chapter {
          <ReportForm
            key={question.chapter}
            draft_id={draft_id}
            question={question}
            last_suspect={@notebook.entries.last()?.guess.suspect()}
            on.sealed={Window.focus("next-step")}
          />
        } else {
          next = next_chapter(question.number, question.title)
          <section class="card rest">
            <Icon name={icons.book_open}/>
            <h2>"Now read {next}"</h2>
            <p>"Come back when you reach its end, and before you read on."</p>
            <button class="primary" on.click={@finished_chapter = question.chapter}>
              "I've finished {next}"
            </button>
          </section>
        }
      } else {
        <NothingToReport notebook={@notebook}/>
      }
    </div>
    if @reported > 0 {
      <OwnPath notebook={@notebook}/>
      <h2>"Your notebook"</h2>
      <ol class="list notebook">
        for entry in @notebook.entries.reversed() { <EntryRow entry={entry}/> }
      </ol>
    }
  </main>
}

view NothingToReport(notebook: Notebook) {
  live status = ReaderStatus(
    notebook.stage, notebook.has_moved_on, notebook.entries.size, notebook.chapter_count,
  )

  <section class="card rest">
    match @status {
      :finished => {
        <Icon name={icons.book_check}/>
        <h2>"You've reported on every chapter"</h2>
        <p>"Thank you. Were you right? Only the book will tell you."</p>
      }
      :moved_on => {
        <Icon name={icons.lock}/>
        <h2>"You've reported on a later draft"</h2>
        <p>"What you read there could sway you, so you can't report on this one."</p>
      }
      :preparing => {
        <Icon name={icons.hourglass}/>
        <h2>"The authors are still getting ready"</h2>
        <p>"Don't read ahead. Your first question will appear here."</p>
      }
      // Someone who is reading only lacks a question if the draft has no chapters.
      :closed | :reading => {
        <Icon name={icons.lock}/>
        <h2>"The authors aren't taking reports just now"</h2>
        <p>"If they start again, you'll carry on from where you stopped."</p>
      }
    }
  </section>
}

view EntryRow(entry: Entry) {
  <li>
    <div>
      <small>{heading(entry.number, entry.title)}</small>
      <strong>{entry.suspect_name else "No one"}</strong>
      if not entry.guess.note.is_blank() { <q>{entry.guess.note}</q> }
    </div>
    if entry.guess.suspicion is some(suspicion) { <SurenessDots sureness={suspicion.sureness}/> }
  </li>
}
