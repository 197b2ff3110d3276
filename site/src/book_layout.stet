// What goes around an author's screens for one book.
import icons { Icon }
import router
import ../../share/story { Stage }
import ../../src/books
import ../../src/readers
import ./layout { Shell }

pub view BookLayout(id: Text, children: view()) at "/books/{id}" in Shell {
  live manuscript = await Server.books.manuscript(id)
  live section = Text(router.segments().get(2) else "")
  live is_open = @manuscript.stage is :open

  <title>{@manuscript.title}</title>
  <main class="flow">
    <header class="book-header">
      <h1>{@manuscript.title}</h1>
      <div class="row">
        <StageBadge stage={@manuscript.stage}/>
        <button on.click={await Server.readers.set_open(id, not @is_open)}>
          if @is_open { "Stop taking reports" } else { "Start taking reports" }
        </button>
      </div>
    </header>
    <nav class="book-nav" aria-label="This book">
      <a href="/books/{id}" aria-current={if @section == "" { "page" }}>
        <Icon name={icons.waves}/>"Findings"
      </a>
      <a href="/books/{id}/manuscript" aria-current={if @section == "manuscript" { "page" }}>
        <Icon name={icons.book_open}/>"Manuscript"
      </a>
      <a href="/books/{id}/solution" aria-current={if @section == "solution" { "page" }}>
        <Icon name={icons.key_round}/>"Solution"
      </a>
      <a href="/books/{id}/people" aria-current={if @section == "people" { "page" }}>
        <Icon name={icons.users}/>"People"
      </a>
    </nav>
    children()
  </main>
}

pub view StageBadge(stage: Stage) {
  match stage {
    :preparing => <span class="status">"Being prepared"</span>
    :open => <span class="status success">"Taking reports"</span>
    :closed => <span class="status">"Closed"</span>
  }
}
