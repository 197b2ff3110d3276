// The first screen, which has the books that someone is reading or writing.
import router
import ../../share/reader_code
import ../../src/authors { Invitation }
import ../../src/books { WrittenBook }
import ../../src/joining
import ../../src/reading { Progress }
import ./book_layout { StageBadge }
import ./layout { Field, Shell }
import ./wording { listed, next_chapter }

view ShelfScreen() at "/" in Shell {
  live written = await Server.books.written()
  live being_read = await Server.reading.shelf()
  live invitations = await Server.authors.invitations()

  <title>"Your shelf"</title>
  <main class="flow">
    <h1>"Your shelf"</h1>
    for invitation in @invitations { <InvitationCard invitation={invitation}/> }
    <div class="two-columns">
      <section class="stack">
        <h2>"Reading"</h2>
        <ul class="shelf reading">
          for book in @being_read { <ReadingCard book={book}/> }
        </ul>
        <JoinForm/>
      </section>
      <section class="stack">
        <h2>"Writing"</h2>
        <ul class="shelf writing">
          for book in @written { <WritingCard book={book}/> }
        </ul>
        <StartForm/>
      </section>
    </div>
  </main>
}

view InvitationCard(invitation: Invitation) {
  live id = invitation.book_id

  <div class="card row invitation">
    <p>
      "{invitation.sender} has invited you to be the second author of "
      <cite>{invitation.title}</cite> "."
    </p>
    <button class="ghost end" on.click={await Server.authors.decline(@id)}>"Decline"</button>
    <button
      class="primary"
      on.click={
        newest = await Server.authors.accept(@id)
        router.push("/books/{newest}")
      }
    >
      "Accept"
    </button>
  </div>
}

view ReadingCard(book: Progress) {
  <li>
    <a href="/read/{book.book_id}" aria-label={book.title}>
      <h3>{book.title}</h3>
      <p>"by {listed(book.authors)}"</p>
      <footer>
        <span>"{book.reported} of {book.chapter_count.with_noun("chapter", "chapters")}"</span>
        if book.chapter_count > 0 and book.reported == book.chapter_count {
          <span class="status success">"Finished"</span>
        } else if book.has_moved_on {
          <span class="status">"You're on a later draft"</span>
        } else if book.stage is :open {
          next = next_chapter(book.reported + 1, book.next_title, begins_sentence: true)
          <span class="status primary">"{next} is next"</span>
        } else {
          <StageBadge stage={book.stage}/>
        }
      </footer>
    </a>
  </li>
}

view WritingCard(book: WrittenBook) {
  <li>
    <a href="/books/{book.id}" aria-label={book.title}>
      <h3>{book.title}</h3>
      <p>"by {listed(book.authors)}"</p>
      <footer>
        <span>
          if book.draft_number > 1 { "Draft {book.draft_number}, " }
          {book.reader_count.with_noun("reader", "readers")}
        </span>
        <StageBadge stage={book.stage}/>
      </footer>
    </a>
  </li>
}

view JoinForm() {
  // Asking first keeps a mistyped code on this screen, where it can be put right.
  fn look_up(code: Text) {
    _ = await Server.joining.offer(code)
    router.push("/join/{reader_code.from_typed(code)}")
  }

  <div class="add-book">
    <p>"Have you been given a mystery to test? Its code is on the slip that came with it."</p>
    <form class="field-and-button" on.submit={await look_up(form)}>
      <Field label="Book code" name="code" required autocomplete="off" autocapitalize="characters"/>
      <button>"Find the book"</button>
    </form>
  </div>
}

view StartForm() {
  <div class="add-book">
    <p>
      "Find out when your solution leaks, and whether your false trails work. "
      <a href="/example">"See an example"</a>
    </p>
    <form
      class="field-and-button"
      on.submit={
        id = await Server.books.start(form)
        router.push("/books/{id}")
      }
    >
      <Field label="Title of your mystery" name="title" required autocomplete="off"/>
      <button>"Start a book"</button>
    </form>
  </div>
}
