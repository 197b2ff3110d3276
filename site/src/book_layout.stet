// What goes around an author's screens for one book.
import icons { Icon }
import router
import ../../src/books
import ./layout { Shell }

pub view BookLayout(id: Text, children: view()) at "/books/{id}" in Shell {
  live manuscript = await Server.books.manuscript(id)
  live section = Text(router.segments().get(2) else "")

  <title>{@manuscript.title}</title>
  <main class="flow">
    <header class="book-header">
      <h1>{@manuscript.title}</h1>
    </header>
    <nav class="book-nav" aria-label="This book">
      <a href="/books/{id}/manuscript" aria-current={if @section == "manuscript" { "page" }}>
        <Icon name={icons.book_open}/>"Manuscript"
      </a>
      <a href="/books/{id}/solution" aria-current={if @section == "solution" { "page" }}>
        <Icon name={icons.key_round}/>"Solution"
      </a>
    </nav>
    children()
  </main>
}
