// Where authors list a book's chapters and characters.
import editing { Draft }
import router
import widgets/dialog
import widgets/toasts
import ../../src/books
import ./book_layout { BookLayout }
import ./cast_list { CastList }
import ./chapter_list { ChapterList }
import ./layout { Field }
import ../../share/words { Title }

view ManuscriptScreen(id: Text) at "/books/{id}/manuscript" in BookLayout {
  live manuscript = await Server.books.manuscript(id)

  <div class="two-columns">
    <ChapterList
      book_id={id}
      chapters={@manuscript.story.chapters}
      read_count={@manuscript.chapters_read}
    />
    <div class="stack">
      <CastList book_id={id} outline={@manuscript.story}/>
      <section class="card stack">
        <h2>"The book"</h2>
        <TitleForm book_id={id} title={@manuscript.title}/>
        if @manuscript.may_delete { <DeleteButton book_id={id} title={@manuscript.title}/> }
      </section>
    </div>
  </div>
}

view TitleForm(book_id: Str, title: Title) {
  var draft = Draft.of(title)

  <form
    class="field-and-button"
    edits={edit @draft}
    key={book_id}
    on.submit={
      await Server.books.rename(book_id, form)
      toasts.show("The title is saved.", kind: :success)
    }
  >
    <Field label="Book title" value={edit @draft} required autocomplete="off"/>
    <button>"Rename"</button>
  </form>
}

view DeleteButton(book_id: Str, title: Str) {
  fn delete() {
    detail =
      "Every draft will go, with its solution and its readers' reports. This can't be undone."
    if await dialog.confirm(
      "Delete {title}?",
      detail: detail,
      accept: "Delete",
      is_destructive: true,
    ) {
      await Server.books.delete(book_id)
      router.replace("/")
    }
  }

  <div><button class="link danger" on.click={await delete()}>"Delete this book"</button></div>
}
