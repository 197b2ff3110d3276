// What goes around an author's screens for one draft of a book.
import icons { Icon }
import router
import widgets/dialog
import widgets/menus
import ../../share/story { Stage }
import ../../src/books { Manuscript }
import ../../src/drafts
import ../../src/readers
import ./layout { Shell }

pub view DraftLayout(draft_id: Text, children: view()) at "/books/{draft_id}" in Shell {
  live manuscript = await Server.books.manuscript(draft_id)
  live section = Text(router.segments().get(2) else "")
  live is_open = @manuscript.stage is :open

  <title>{@manuscript.title}</title>
  <main class="flow">
    <header class="book-header">
      <div>
        <h1>{@manuscript.title}</h1>
        <DraftControls draft_id={draft_id} manuscript={@manuscript}/>
      </div>
      <div class="row">
        <StageBadge stage={@manuscript.stage}/>
        <button on.click={await Server.readers.set_open(draft_id, not @is_open)}>
          if @is_open { "Stop taking reports" } else { "Start taking reports" }
        </button>
      </div>
    </header>
    <nav class="book-nav" aria-label="This book">
      <a href="/books/{draft_id}" aria-current={if @section == "" { "page" }}>
        <Icon name={icons.waves}/>"Findings"
      </a>
      if @manuscript.draft_number > 1 {
        <a href="/books/{draft_id}/compare" aria-current={if @section == "compare" { "page" }}>
          <Icon name={icons.git_compare_arrows}/>"Compare"
        </a>
      }
      <a href="/books/{draft_id}/manuscript" aria-current={if @section == "manuscript" { "page" }}>
        <Icon name={icons.book_open}/>"Manuscript"
      </a>
      <a href="/books/{draft_id}/solution" aria-current={if @section == "solution" { "page" }}>
        <Icon name={icons.key_round}/>"Solution"
      </a>
      <a href="/books/{draft_id}/people" aria-current={if @section == "people" { "page" }}>
        <Icon name={icons.users}/>"People"
      </a>
    </nav>
    children()
  </main>
}

view DraftControls(draft_id: Str, manuscript: Manuscript) {
  live number = manuscript.draft_number
  live count = manuscript.draft_ids.size

  fn start_next() {
    newest = await Server.drafts.start_next(draft_id)
    router.push("/books/{newest}")
  }

  fn discard() {
    detail = "Its chapters, characters and solution will go. Earlier drafts stay as they are."
    if await dialog.confirm(
      "Discard draft {@number}?",
      detail: detail,
      accept: "Discard",
      is_destructive: true,
    ) {
      newest = await Server.drafts.discard(draft_id)
      router.replace("/books/{newest}")
    }
  }

  <div class="row drafts">
    <menus.Menu class="small">
      view label() {
        "Draft {@number} of {@count}" <Icon name={icons.chevron_down}/>
      }
      for i, listed_id in manuscript.draft_ids key listed_id {
        <menus.MenuLink
          href="/books/{listed_id}"
          aria-current={if listed_id == draft_id { "page" }}
        >
          "Draft {i + 1}"
        </menus.MenuLink>
      }
    </menus.Menu>
    if @number == @count {
      <button class="ghost small" on.click={await start_next()}>"Start the next draft"</button>
    }
    if manuscript.may_discard {
      <button class="ghost small" on.click={await discard()}>"Discard this draft"</button>
    }
  </div>
}

pub view StageBadge(stage: Stage) {
  match stage {
    :preparing => <span class="status">"Being prepared"</span>
    :open => <span class="status success">"Taking reports"</span>
    :closed => <span class="status">"Closed"</span>
  }
}
