// The first screen, which has the books that someone is writing.
import router
import ../../src/books
import ./layout { Shell }

view ShelfScreen() at "/" in Shell {
  live written = await Server.books.written()

  <title>"Your shelf"</title>
  <main class="flow">
    <h1>"Your shelf"</h1>
    <ul class="shelf">
      for book in @written {
        <li><a href="/books/{book.id}/manuscript"><h3>{book.title}</h3></a></li>
      }
    </ul>
    <form
      on.submit={
        id = await Server.books.start(form)
        router.push("/books/{id}/manuscript")
      }
    >
      <layout.Field label="Title of your mystery" name="title" required autocomplete="off"/>
      <button class="primary">"Start a book"</button>
    </form>
  </main>
}
