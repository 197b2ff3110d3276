// A draft's first screen for its authors. Until there's a report, it lists what's left to set up.
import icons { Icon }
import ../../share/casefile { Casefile }
import ../../src/books
import ../../src/findings
import ../../src/readers
import ./draft_layout { DraftLayout }
import ./findings/overview { Findings }
import ./findings/returning { ReturningReaders }

view FindingsScreen(draft_id: Text) at "/books/{draft_id}" in DraftLayout {
  live file = await Server.findings.casefile(draft_id)
  live manuscript = await Server.books.manuscript(draft_id)
  live panel = await Server.readers.panel(draft_id)

  if @file.readings.is_empty() {
    <Checklist
      draft_id={draft_id}
      file={@file}
      has_readers={@panel.readers.any(reader => not reader.is_removed and not reader.is_returning)}
      is_open={@manuscript.stage is :open}
    />
  } else {
    <Findings file={@file}/>
  }
  if not @file.returning.is_empty() { <ReturningReaders file={@file}/> }
}

view Checklist(draft_id: Str, file: Casefile, has_readers: Bool, is_open: Bool) {
  <section class="card stack checklist">
    <hgroup>
      if file.returning.is_empty() {
        <h2>"Your findings will appear with the first report"</h2>
      } else {
        <h2>"Your findings will appear with a new reader's first report"</h2>
      }
      <p>"Here's what it takes to get there."</p>
    </hgroup>
    <ol class="list">
      <Step is_done={file.chapter_count() > 0 and file.story.cast.size >= 2}>
        <a href="/books/{draft_id}/manuscript">"List the chapters and characters"</a>
      </Step>
      <Step is_done={file.solution.ending.culprit is not none}>
        <a href="/books/{draft_id}/solution">"Mark the culprit and your false trails"</a>
      </Step>
      <Step is_done={has_readers}>
        <a href="/books/{draft_id}/people">"Give your test readers the book's code"</a>
      </Step>
      <Step is_done={is_open}>"Press “Start taking reports”, above"</Step>
    </ol>
  </section>
}

view Step(is_done: Bool, children: view()) {
  <li class.done={is_done}>
    if is_done { <Icon name={icons.circle_check}/> } else { <Icon name={icons.circle_dashed}/> }
    <div>children()</div>
    if is_done { <span class="muted">"Done"</span> }
  </li>
}
