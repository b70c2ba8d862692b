// The dialogs in which a commissioner adds, edits and pastes neighborhoods.
import calls
import editing { Draft }
import widgets/dialog
import ../../share/entries { Entry }
import ../../share/town { Town }
import ../../src/setup
import ./borders_box { BordersBox, borders_box }
import ./heading_notice
import ./layout { Field }
import ./lost_text { unquoted_if_saved }

// Adding and editing share these, since only one dialog is open at a time.
const form_id: HtmlName = "neighborhood"
const name_field_id: HtmlName = "neighborhood-name"

// This stays open, since a commissioner usually has more to add.
pub view AddNeighborhood(id: Text, town: Town, on.close) {
  var draft = Draft<Entry>.blank()
  var last_added = ""
  live box = borders_box(town, own_name: none)

  <dialog.Dialog aria-label="New neighborhood" on.close={on.close()}>
    <h2>"New neighborhood"</h2>
    <form
      id={form_id}
      edits={edit @draft}
      key={id}
      on.submit={
        @box.choose_typed(edit @draft)
        await Server.setup.add(id, form)
        @last_added = @draft.name.text()
        form.reset()
        Window.focus(name_field_id)
      }
    >
      <EntryFields entry={edit @draft} saved={none} box={@box}/>
      <p role="status" class="success">
        if not @last_added.is_empty() { "Added {@last_added}." }
      </p>
      <footer>
        <button type="button" on.click={on.close()}>"Done"</button>
        <button class="primary">"Add"</button>
      </footer>
    </form>
  </dialog.Dialog>
}

pub view EditNeighborhood(id: Text, town: Town, entry: Entry, on.close) {
  var draft = Draft.of(entry)
  live decision = calls.deciding_on(entry)
  live box = borders_box(town, own_name: entry.name)

  <dialog.Dialog aria-label="Edit neighborhood" on.close={on.close()}>
    <h2>{entry.name}</h2>
    <form
      id={form_id}
      edits={edit @draft}
      key={entry.name}
      on.submit={
        @box.choose_typed(edit @draft)
        await Server.setup.update(id, entry.name, form)
        await on.close()
      }
    >
      <EntryFields entry={edit @draft} saved={entry} box={@box}/>
      <footer>
        <button
          type="button"
          class="ghost apart"
          on.click={
            if await dialog.confirm(
              "Remove {entry.name} and its borders?",
              accept: "Remove it",
              is_destructive: true,
            ) {
              await Server.setup.remove(id, @decision.seen)
              await on.close()
            }
          }
        >
          "Remove"
        </button>
        <button type="button" on.click={on.close()}>"Cancel"</button>
        <button class="primary">"Save"</button>
      </footer>
    </form>
  </dialog.Dialog>
}

view EntryFields(edit entry: Draft<Entry>, saved: read Entry?, box: borders_box) {
  <div class="pair">
    <Field
      label="Name"
      id={name_field_id}
      value={edit @entry.name}
      form-value={if saved is some(was) { unquoted_if_saved(@entry.name.value(), was.name) }}
      required
      autofocus
      autocomplete="off"
    />
    <Field
      label="Population"
      inputmode="numeric"
      value={edit @entry.population}
      form-value={
        if saved is some(was) { unquoted_if_saved(@entry.population.value(), was.population) }
      }
      required
    />
  </div>
  <BordersBox entry={edit @entry} saved={saved} box={box} form_id={form_id}/>
}

pub view PasteNeighborhoods(id: Text, on.close) {
  <dialog.Dialog aria-label="Paste neighborhoods" on.close={on.close()}>
    <h2>"Paste neighborhoods"</h2>
    <form
      on.submit={
        heading = await Server.setup.paste(id, form)
        heading_notice.note_paste(id, heading)
        await on.close()
      }
    >
      <p class="muted">
        "Give each a line, with its name, its population and its neighbors. Separate them with commas, or copy the cells from a spreadsheet. A border only needs listing on one side."
      </p>
      <textarea
        name="rows"
        aria-label="Rows"
        class="tall"
        placeholder="Old Town, 6120, Mill End, Southbank\nMill End, 3670\nSouthbank, 5610"
        required
        autofocus
      ></textarea>
      <footer>
        <button type="button" on.click={on.close()}>"Cancel"</button>
        <button class="primary">"Add them"</button>
      </footer>
    </form>
  </dialog.Dialog>
}
