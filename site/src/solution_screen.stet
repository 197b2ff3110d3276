// Where authors mark the culprit and the false trails. What's typed here isn't kept on the device,
// which a test reader may borrow.
import calls
import editing { Draft }
import icons { Icon }
import widgets/dialog
import widgets/toasts
import ../../share/solution { Ending, Plant, Trail }
import ../../share/story { Story }
import ../../src/books
import ../../src/solutions
import ./draft_layout { DraftLayout }
import ./layout { Field, IconButton }
import ./warnings { Warnings }
import ./wording { chapter_numbers, heading, suspect_name }

view SolutionScreen(draft_id: Text) at "/books/{draft_id}/solution" in DraftLayout {
  live manuscript = await Server.books.manuscript(draft_id)
  live marked = await Server.solutions.get(draft_id)
  live outline = @manuscript.story

  if @outline.cast.is_empty() or @outline.chapters.is_empty() {
    <div class="empty">
      <p>"List the chapters and characters first, and then you can mark who did it."</p>
      <a class="button primary" href="/books/{draft_id}/manuscript">"Go to the manuscript"</a>
    </div>
  } else {
    <p class="row muted"><Icon name={icons.lock}/>"Only the book's authors ever see this page."</p>
    <Warnings outline={@outline} marked={@marked}/>
    <div class="two-columns">
      <EndingForm draft_id={draft_id} outline={@outline} ending={@marked.ending}/>
      <TrailList draft_id={draft_id} outline={@outline} trails={@marked.trails}/>
    </div>
  }
}

view EndingForm(draft_id: Str, outline: Story, ending: Ending) {
  var typed = Draft.of(ending)

  <section class="card stack">
    <h2>"Who did it"</h2>
    <form
      edits={edit @typed}
      key={draft_id}
      data-never-store=""
      on.submit={
        await Server.solutions.set_ending(draft_id, form)
        toasts.show("The solution is saved.", kind: :success)
      }
    >
      <div>
        <label>
          "The culprit"
          <select value={edit @typed.culprit}><CastOptions outline={outline}/></select>
        </label>
      </div>
      <div>
        <label>
          "Revealed in"
          <select value={edit @typed.revealed_in}>
            <option value="">"The last chapter"</option>
            for i, chapter in outline.chapters {
              <option value={chapter.id}>{heading(i + 1, chapter.title)}</option>
            }
          </select>
        </label>
        <small class="muted">
          "A reader who solves it before this chapter has got there early."
        </small>
      </div>
      <div><button class="primary">"Save the solution"</button></div>
    </form>
  </section>
}

view CastOptions(outline: Story) {
  <option value="">"Choose a character"</option>
  for character in outline.cast {
    <option value={character.id}>{character.profile.name}</option>
  }
}

view TrailList(draft_id: Str, outline: Story, trails: List<Trail>) {
  var typed = Draft<Plant>.blank()

  <section class="card stack">
    <hgroup>
      <h2>"False trails"</h2>
      <p>"Mark the chapters that are meant to cast suspicion on someone innocent."</p>
    </hgroup>
    <ul class="list trails" tabindex="-1">
      for trail in trails {
        <TrailRow draft_id={draft_id} outline={outline} trail={trail}/>
      }
    </ul>
    <form
      edits={edit @typed}
      key={draft_id}
      data-never-store=""
      on.submit={
        await Server.solutions.add_trail(draft_id, form)
        form.reset()
      }
    >
      <PlantFields outline={outline} plant={edit @typed}/>
      <div><button><Icon name={icons.plus}/>"Add false trail"</button></div>
    </form>
  </section>
}

view TrailRow(draft_id: Str, outline: Story, trail: Trail) {
  live decision = calls.deciding_on(trail)
  live name = suspect_name(outline, trail.plant.suspect)
  live chapters = chapter_numbers(trail.plant.numbers(outline))
  var is_editing = false

  <li>
    <div>
      <strong>{@name}</strong>
      if not trail.plant.clue.is_blank() { <small>{trail.plant.clue}</small> }
    </div>
    <span class="badge">{@chapters}</span>
    <IconButton
      icon={icons.pencil}
      label="Edit the trail to {@name}"
      on.click={@is_editing = true}
    />
    <IconButton
      icon={icons.trash_2}
      label="Remove the trail to {@name}"
      on.click={
        question: Text = "Remove the trail to {@name}?"
        if await dialog.confirm(
          question,
          detail: @chapters,
          accept: "Remove",
          is_destructive: true,
        ) {
          await Server.solutions.remove_trail(draft_id, @decision.seen)
        }
      }
    />
    if @is_editing {
      <TrailEditor
        draft_id={draft_id}
        outline={outline}
        trail={trail}
        on.close={@is_editing = false}
      />
    }
  </li>
}

view TrailEditor(draft_id: Str, outline: Story, trail: Trail, on.close) {
  var typed = Draft.of(trail.plant)

  <dialog.Dialog aria-label="Edit a false trail" on.close={on.close()}>
    <form
      edits={edit @typed}
      key={trail.id}
      data-never-store=""
      on.submit={
        await Server.solutions.update_trail(draft_id, trail.id, form)
        on.close()
      }
    >
      <h2>"Edit a false trail"</h2>
      <PlantFields outline={outline} plant={edit @typed}/>
      <footer>
        <button type="button" on.click={on.close()}>"Cancel"</button>
        <button class="primary">"Save"</button>
      </footer>
    </form>
  </dialog.Dialog>
}

view PlantFields(outline: Story, edit plant: Draft<Plant>) {
  // A chapter that's removed loses its box, so nobody could untick it.
  task untick_removed_chapters {
    restart on outline.chapters

    @plant.chapters.retain(
      ticked => ticked.value() is some(id) and outline.number_of(id) is not none
    )
  }

  <div>
    <label>
      "Points at"
      <select value={edit @plant.suspect} required><CastOptions outline={outline}/></select>
    </label>
  </div>
  <fieldset name="chapters">
    <legend>"In chapters"</legend>
    <div class="chapter-picker">
      for i, chapter in outline.chapters {
        <label class="choice" data-tip={heading(i + 1, chapter.title)}>
          <input
            type="checkbox"
            aria-label="Chapter {i + 1}"
            value={Str(chapter.id)}
            checked={edit @plant.chapters}
          />
          {i + 1}
        </label>
      }
    </div>
  </fieldset>
  <Field
    label="The clue you planted (optional)"
    value={edit @plant.clue}
    placeholder="Mud on his boots"
    autocomplete="off"
  />
}
