// Where authors list a book's chapters and characters.
import editing { Draft }
import widgets/toasts
import ../../src/books
import ./book_layout { BookLayout }
import ./cast_list { CastList }
import ./chapter_list { ChapterList }
import ./layout { Field }
import ../../share/words { Title }

view ManuscriptScreen(id: Text) at "/books/{id}/manuscript" in BookLayout {
  live manuscript = await Server.books.manuscript(id)

  <div class="two-columns">
    <ChapterList
      book_id={id}
      chapters={@manuscript.story.chapters}
      read_count={@manuscript.chapters_read}
    />
    <div class="stack">
      <CastList book_id={id} outline={@manuscript.story}/>
      <section class="card stack">
        <h2>"The book"</h2>
        <TitleForm book_id={id} title={@manuscript.title}/>
      </section>
    </div>
  </div>
}

view TitleForm(book_id: Str, title: Title) {
  var draft = Draft.of(title)

  <form
    class="field-and-button"
    edits={edit @draft}
    key={book_id}
    on.submit={
      await Server.books.rename(book_id, form)
      toasts.show("The title is saved.", kind: :success)
    }
  >
    <Field label="Book title" value={edit @draft} required autocomplete="off"/>
    <button>"Rename"</button>
  </form>
}
