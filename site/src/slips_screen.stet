// A sheet of slips to cut up and tuck into the paper copies.
import browser
import icons { Icon }
import ../../share/reader_code
import ../../share/story { draft_title }
import ../../src/books
import ../../src/readers
import ./layout { Shell }

const slips_on_a_sheet = 4

view SlipsScreen(draft_id: Text) at "/slips/{draft_id}" in Shell {
  live manuscript = await Server.books.manuscript(draft_id)
  live panel = await Server.readers.panel(draft_id)
  live title = draft_title(@manuscript.title, @manuscript.draft_number)
  var host = ""

  task find_host { @host = browser.window.location.host }

  <title>"Slips for {@title}"</title>
  <main class="flow narrow">
    <header>
      <a href="/books/{draft_id}/people">"Back to the book"</a>
      <button class="primary end" on.click={Window.print()}>
        <Icon name={icons.printer}/>"Print"
      </button>
    </header>
    for i in 0..slips_on_a_sheet {
      <article class="slip">
        <h2>{@title}</h2>
        <p>
          "Stop after each chapter and tell us whom you suspect. Sign in at "
          <strong>{@host}</strong>
          " and enter this code."
        </p>
        <p class="reader-code">{reader_code.shown(@panel.code)}</p>
      </article>
    }
  </main>
}
