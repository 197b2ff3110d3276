// A draft's characters, with the form that adds or changes one.
import calls
import editing { Draft }
import icons { Icon }
import widgets/dialog
import ../../share/story { Character, Profile, Story }
import ../../src/cast
import ./layout { Field, IconButton }
import ./wording { heading }

pub view CastList(draft_id: Str, outline: Story) {
  var typed = Draft<Profile>.blank()

  <section class="card stack">
    <hgroup>
      <h2>"Characters"</h2>
      <p>
        "Readers see each name and description from the chapter in which that person first appears."
      </p>
    </hgroup>
    <ul class="list cast" tabindex="-1">
      for character in outline.cast {
        <CharacterRow draft_id={draft_id} outline={outline} character={character}/>
      }
    </ul>
    <form
      edits={edit @typed}
      key={draft_id}
      on.submit={
        await Server.cast.add(draft_id, form)
        form.reset()
        Window.focus("new-character")
      }
    >
      <ProfileFields
        label="New character"
        id="new-character"
        outline={outline}
        profile={edit @typed}
      />
      <div><button><Icon name={icons.plus}/>"Add character"</button></div>
    </form>
  </section>
}

view CharacterRow(draft_id: Str, outline: Story, character: Character) {
  live decision = calls.deciding_on(character)
  live name = character.profile.name
  var is_editing = false

  <li>
    <div>
      <strong>{@name}</strong>
      if not character.profile.about.is_blank() { <small>{character.profile.about}</small> }
    </div>
    if character.profile.enters is not none {
      <span class="badge">"From chapter {outline.first_appearance(character)}"</span>
    }
    <IconButton icon={icons.pencil} label="Edit {@name}" on.click={@is_editing = true}/>
    <IconButton
      icon={icons.trash_2}
      label="Remove {@name}"
      on.click={
        if await dialog.confirm("Remove {@name}?", accept: "Remove", is_destructive: true) {
          await Server.cast.remove(draft_id, @decision.seen)
        }
      }
    />
    if @is_editing {
      <CharacterEditor
        draft_id={draft_id}
        outline={outline}
        character={character}
        on.close={@is_editing = false}
      />
    }
  </li>
}

view CharacterEditor(draft_id: Str, outline: Story, character: Character, on.close) {
  var typed = Draft.of(character.profile)

  <dialog.Dialog aria-label="Edit a character" on.close={on.close()}>
    <form
      edits={edit @typed}
      key={character.id}
      on.submit={
        await Server.cast.update(draft_id, character.id, form)
        on.close()
      }
    >
      <h2>"Edit {character.profile.name}"</h2>
      <p class="muted">"Reports that name this character will show the new name."</p>
      <ProfileFields label="Name" id="edited-character" outline={outline} profile={edit @typed}/>
      <footer>
        <button type="button" on.click={on.close()}>"Cancel"</button>
        <button class="primary">"Save"</button>
      </footer>
    </form>
  </dialog.Dialog>
}

// `label` and `id` are those of the field for the name.
view ProfileFields(label: Str, id: HtmlName, outline: Story, edit profile: Draft<Profile>) {
  <div class="field-pair">
    <Field label={label} id={id} value={edit @profile.name} required autocomplete="off"/>
    <div>
      <label>
        "First appears"
        <select value={edit @profile.enters}>
          <option value="">"From the start"</option>
          for i, chapter in outline.chapters {
            <option value={chapter.id}>{heading(i + 1, chapter.title)}</option>
          }
        </select>
      </label>
    </div>
  </div>
  <Field
    label="Who they are (no spoilers)"
    value={edit @profile.about}
    placeholder="The dead man's niece"
    autocomplete="off"
  />
}
