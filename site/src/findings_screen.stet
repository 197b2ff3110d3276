// A book's first screen for its authors. Until there's a report, it lists what's left to set up.
import icons { Icon }
import ../../share/casefile { Casefile }
import ../../src/books
import ../../src/findings
import ../../src/readers
import ./book_layout { BookLayout }
import ./findings/overview { Findings }
import ./findings/returning { ReturningReaders }

view FindingsScreen(id: Text) at "/books/{id}" in BookLayout {
  live file = await Server.findings.casefile(id)
  live manuscript = await Server.books.manuscript(id)
  live panel = await Server.readers.panel(id)

  if @file.readings.is_empty() {
    <Checklist
      book_id={id}
      file={@file}
      has_readers={@panel.readers.any(reader => not reader.is_removed and not reader.is_returning)}
      is_open={@manuscript.stage is :open}
    />
  } else {
    <Findings file={@file}/>
  }
  if not @file.returning.is_empty() { <ReturningReaders file={@file}/> }
}

view Checklist(book_id: Str, file: Casefile, has_readers: Bool, is_open: Bool) {
  <section class="card stack checklist">
    <hgroup>
      if file.returning.is_empty() {
        <h2>"Your findings will appear with the first report"</h2>
      } else {
        <h2>"Your findings will appear with a new reader's first report"</h2>
      }
      <p>"Here's what it takes to get there."</p>
    </hgroup>
    <ol class="list">
      <Step is_done={file.chapter_count() > 0 and file.story.cast.size >= 2}>
        <a href="/books/{book_id}/manuscript">"List the chapters and characters"</a>
      </Step>
      <Step is_done={file.solution.ending.culprit is not none}>
        <a href="/books/{book_id}/solution">"Mark the culprit and your false trails"</a>
      </Step>
      <Step is_done={has_readers}>
        <a href="/books/{book_id}/people">"Give your test readers the book's code"</a>
      </Step>
      <Step is_done={is_open}>"Press “Start taking reports”, above"</Step>
    </ol>
  </section>
}

view Step(is_done: Bool, children: view()) {
  <li class.done={is_done}>
    if is_done { <Icon name={icons.circle_check}/> } else { <Icon name={icons.circle_dashed}/> }
    <div>children()</div>
    if is_done { <span class="muted">"Done"</span> }
  </li>
}
