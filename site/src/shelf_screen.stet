// The first screen, which has the books that someone is writing.
import ../../src/books
import ./layout { Shell }

view ShelfScreen() at "/" in Shell {
  live written = await Server.books.written()

  <title>"Your shelf"</title>
  <main class="flow">
    <h1>"Your shelf"</h1>
    <ul class="shelf">
      for book in @written { <li><h3>{book.title}</h3></li> }
    </ul>
    <form on.submit={_ = await Server.books.start(form)}>
      <layout.Field label="Title of your mystery" name="title" required autocomplete="off"/>
      <button class="primary">"Start a book"</button>
    </form>
  </main>
}
