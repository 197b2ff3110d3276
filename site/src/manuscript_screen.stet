// Where authors list a draft's chapters and characters, and rename or delete its book.
import editing { Draft }
import router
import widgets/dialog
import widgets/toasts
import ../../src/books
import ./draft_layout { DraftLayout }
import ./cast_list { CastList }
import ./chapter_list { ChapterList }
import ./layout { Field }
import ../../share/words { Title }

view ManuscriptScreen(draft_id: Text) at "/books/{draft_id}/manuscript" in DraftLayout {
  live manuscript = await Server.books.manuscript(draft_id)

  <div class="two-columns">
    <ChapterList
      draft_id={draft_id}
      chapters={@manuscript.story.chapters}
      read_count={@manuscript.chapters_read}
    />
    <div class="stack">
      <CastList draft_id={draft_id} outline={@manuscript.story}/>
      <section class="card stack">
        <h2>"The book"</h2>
        <TitleForm draft_id={draft_id} title={@manuscript.title}/>
        if @manuscript.may_delete {
          <DeleteButton draft_id={draft_id} title={@manuscript.title}/>
        }
      </section>
    </div>
  </div>
}

view TitleForm(draft_id: Str, title: Title) {
  var typed = Draft.of(title)

  <form
    class="field-and-button"
    edits={edit @typed}
    key={draft_id}
    on.submit={
      await Server.books.rename(draft_id, form)
      toasts.show("The title is saved.", kind: :success)
    }
  >
    <Field label="Book title" value={edit @typed} required autocomplete="off"/>
    <button>"Rename"</button>
  </form>
}

view DeleteButton(draft_id: Str, title: Str) {
  fn delete() {
    detail =
      "Every draft will go, with its solution and its readers' reports. This can't be undone."
    if await dialog.confirm(
      "Delete {title}?",
      detail: detail,
      accept: "Delete",
      is_destructive: true,
    ) {
      await Server.books.delete(draft_id)
      router.replace("/")
    }
  }

  <div><button class="link danger" on.click={await delete()}>"Delete this book"</button></div>
}
