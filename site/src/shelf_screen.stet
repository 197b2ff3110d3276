// The first screen, which has the drafts that someone is reading and the books they're writing.
import router
import ../../share/reader_code
import ../../share/reader_status { ReaderStatus }
import ../../src/authors { Invitation }
import ../../src/books { WrittenBook }
import ../../src/joining
import ../../src/reading { Progress }
import ./draft_layout { StageBadge }
import ./layout { Field, Shell }
import ./wording { listed, next_chapter }

view ShelfScreen() at "/" in Shell {
  live written = await Server.books.written()
  live being_read = await Server.reading.shelf()
  live invitations = await Server.authors.invitations()

  <title>"Your shelf"</title>
  <main class="flow">
    <h1>"Your shelf"</h1>
    for invitation in @invitations { <InvitationCard invitation={invitation}/> }
    <div class="two-columns">
      <section class="stack">
        <h2>"Reading"</h2>
        <ul class="shelf reading">
          for progress in @being_read { <ReadingCard progress={progress}/> }
        </ul>
        <JoinForm/>
      </section>
      <section class="stack">
        <h2>"Writing"</h2>
        <ul class="shelf writing">
          for book in @written { <WritingCard book={book}/> }
        </ul>
        <StartForm/>
      </section>
    </div>
  </main>
}

view InvitationCard(invitation: Invitation) {
  live first_id = invitation.book_id

  <div class="card row invitation">
    <p>
      "{invitation.sender} has invited you to be the second author of "
      <cite>{invitation.title}</cite> "."
    </p>
    <button class="ghost end" on.click={await Server.authors.decline(@first_id)}>"Decline"</button>
    <button
      class="primary"
      on.click={
        newest = await Server.authors.accept(@first_id)
        router.push("/books/{newest}")
      }
    >
      "Accept"
    </button>
  </div>
}

view ReadingCard(progress: Progress) {
  live status =
    ReaderStatus(progress.stage, progress.has_moved_on, progress.reported, progress.chapter_count)

  <li>
    <a href="/read/{progress.book_id}" aria-label={progress.title}>
      <h3>{progress.title}</h3>
      <p>"by {listed(progress.authors)}"</p>
      <footer>
        <span>
          "{progress.reported} of {progress.chapter_count.with_noun("chapter", "chapters")}"
        </span>
        match @status {
          :finished => <span class="status success">"Finished"</span>
          :moved_on => <span class="status">"You're on a later draft"</span>
          :reading => {
            next = next_chapter(progress.reported + 1, progress.next_title, begins_sentence: true)
            <span class="status primary">"{next} is next"</span>
          }
          :preparing | :closed => <StageBadge stage={progress.stage}/>
        }
      </footer>
    </a>
  </li>
}

view WritingCard(book: WrittenBook) {
  <li>
    <a href="/books/{book.id}" aria-label={book.title}>
      <h3>{book.title}</h3>
      <p>"by {listed(book.authors)}"</p>
      <footer>
        <span>
          if book.draft_number > 1 { "Draft {book.draft_number}, " }
          {book.reader_count.with_noun("reader", "readers")}
        </span>
        <StageBadge stage={book.stage}/>
      </footer>
    </a>
  </li>
}

view JoinForm() {
  // Asking first keeps a mistyped code on this screen, where it can be put right.
  fn look_up(code: Text) {
    _ = await Server.joining.offer(code)
    router.push("/join/{reader_code.from_typed(code)}")
  }

  <div class="add-book">
    <p>"Have you been given a mystery to test? Its code is on the slip that came with it."</p>
    <form class="field-and-button" on.submit={await look_up(form)}>
      <Field label="Book code" name="code" required autocomplete="off" autocapitalize="characters"/>
      <button>"Find the book"</button>
    </form>
  </div>
}

view StartForm() {
  <div class="add-book">
    <p>
      "Find out when your solution leaks, and whether your false trails work. "
      <a href="/example">"See an example"</a>
    </p>
    <form
      class="field-and-button"
      on.submit={
        first_id = await Server.books.start(form)
        router.push("/books/{first_id}")
      }
    >
      <Field label="Title of your mystery" name="title" required autocomplete="off"/>
      <button>"Start a book"</button>
    </form>
  </div>
}
