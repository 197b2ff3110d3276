// Where authors bring in test readers and a second author.
import avatar { Avatar }
import browser
import icons { Icon }
import widgets/dialog
import widgets/relative_time { RelativeTime }
import widgets/toasts
import ../../share/reader_code
import ../../src/authors { Authors }
import ../../src/readers { ListedReader }
import ./draft_layout { DraftLayout }
import ./layout { Field }

view PeopleScreen(draft_id: Text) at "/books/{draft_id}/people" in DraftLayout {
  live panel = await Server.readers.panel(draft_id)
  live writers = await Server.authors.list(draft_id)

  <div class="two-columns">
    <div class="stack">
      <CodeCard draft_id={draft_id} code={@panel.code}/>
      <AuthorsCard draft_id={draft_id} writers={@writers}/>
    </div>
    <section class="card stack">
      <h2>"Test readers"</h2>
      if @panel.readers.is_empty() {
        <p class="empty">"Nobody has joined yet. Send them the link, or give them a slip."</p>
      }
      <ul class="list readers">
        for reader in @panel.readers { <ReaderRow draft_id={draft_id} reader={reader}/> }
      </ul>
    </section>
  </div>
}

view CodeCard(draft_id: Str, code: Str) {
  live printed = reader_code.shown(code)

  fn copy_link() {
    link: Text = "{browser.window.origin}/join/{@printed}"
    if await Clipboard.write(link) {
      toasts.show("The link is copied.", kind: :success)
    } else {
      toasts.show("Copy this link by hand: {link}", duration: 0s)
    }
  }

  fn replace_code() {
    detail = "Links and slips that you've handed out will stop working. Those who have joined stay."
    if await dialog.confirm("Replace the code?", detail: detail, accept: "Replace") {
      await Server.readers.replace_code(draft_id)
    }
  }

  <section class="card stack">
    <hgroup>
      <h2>"Invite test readers"</h2>
      <p>"Anyone with this code can join as a reader. It never shows them the solution."</p>
    </hgroup>
    <p class="reader-code">{@printed}</p>
    <div class="row">
      <button on.click={await copy_link()}><Icon name={icons.link}/>"Copy link"</button>
      <a class="button" href="/slips/{draft_id}"><Icon name={icons.printer}/>"Print slips"</a>
      <button class="ghost end" on.click={await replace_code()}>"Replace code"</button>
    </div>
  </section>
}

view ReaderRow(draft_id: Str, reader: ListedReader) {
  fn remove() {
    detail = "They'll lose this draft, and their reports will be left out of its findings. You can bring them back."
    if await dialog.confirm("Remove {reader.name}?", detail: detail, accept: "Remove") {
      await Server.readers.set_removed(draft_id, reader.id, true)
    }
  }

  <li>
    <Avatar name={reader.name}/>
    <div>
      <strong class.muted={reader.is_removed}>{reader.name}</strong>
      <small>
        if reader.is_removed {
          "Removed"
        } else if reader.last_report is some(at) {
          "Reported on chapter {reader.reported}, " <RelativeTime at={at} is_past/>
        } else {
          "No reports yet"
        }
      </small>
      if reader.is_returning { <div><span class="badge">"Returning"</span></div> }
    </div>
    if reader.is_removed {
      <button
        class="small"
        aria-label="Bring back {reader.name}"
        on.click={await Server.readers.set_removed(draft_id, reader.id, false)}
      >
        "Bring back"
      </button>
    } else {
      <button class="ghost small" aria-label="Remove {reader.name}" on.click={await remove()}>
        "Remove"
      </button>
    }
  </li>
}

view AuthorsCard(draft_id: Str, writers: Authors) {
  <section class="card stack">
    <h2>"Authors"</h2>
    <ul class="list authors">
      for i, name in writers.names key i {
        <li><Avatar name={name}/><div><strong>{name}</strong></div></li>
      }
      if writers.invited is some(address) {
        <li>
          <div>
            <strong>{address}</strong>
            <small>
              "Ask them to sign in with this address. The invitation is on their shelf."
            </small>
          </div>
          <button class="small" on.click={await Server.authors.withdraw(draft_id)}>
            "Withdraw"
          </button>
        </li>
      }
    </ul>
    if writers.names.size == 1 and writers.invited is none {
      <form class="field-and-button" on.submit={await Server.authors.invite(draft_id, form)}>
        <Field
          label="Your co-author's email"
          name="address"
          type="email"
          required
          autocomplete="off"
        />
        <button>"Invite"</button>
      </form>
      <small class="muted">
        "They'll see and can change everything, including the solution, for good."
      </small>
    }
  </section>
}
