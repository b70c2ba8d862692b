// The dialogs in which a commissioner adds and edits neighborhoods.
import calls
import editing { Draft }
import text_search
import widgets/combobox
import widgets/dialog
import ../../share/entries { Entry }
import ../../share/town { Town }
import ../../src/setup
import ./layout { Field }

// This stays open, since a commissioner usually has more to add.
pub view AddNeighborhood(id: Text, town: Town, on.close) {
  var draft = Draft<Entry>.blank()
  var last_added = ""

  <dialog.Dialog aria-label="New neighborhood" on.close={on.close()}>
    <h2>"New neighborhood"</h2>
    <form
      edits={edit @draft}
      key={id}
      on.submit={
        await Server.setup.add(id, form)
        @last_added = @draft.name.text()
        form.reset()
        Window.focus("neighborhood-name")
      }
    >
      <EntryFields entry={edit @draft} others={town.neighborhoods.map(it => "{it.name}")}/>
      <p role="status" class="success">
        if not @last_added.is_empty() { "Added {@last_added}." }
      </p>
      <footer>
        <button type="button" on.click={on.close()}>"Done"</button>
        <button class="primary">"Add"</button>
      </footer>
    </form>
  </dialog.Dialog>
}

pub view EditNeighborhood(id: Text, town: Town, entry: Entry, on.close) {
  var draft = Draft.of(entry)
  live decision = calls.deciding_on(entry)
  live others = town.neighborhoods.map(it => "{it.name}").filter(it => it != entry.name)

  <dialog.Dialog aria-label="Edit neighborhood" on.close={on.close()}>
    <h2>{entry.name}</h2>
    <form
      edits={edit @draft}
      key={entry.name}
      on.submit={
        await Server.setup.update(id, entry.name, form)
        await on.close()
      }
    >
      <EntryFields entry={edit @draft} others={@others}/>
      <footer>
        <button
          type="button"
          class="ghost apart"
          on.click={
            if await dialog.confirm(
              "Remove {entry.name} and its borders?",
              accept: "Remove it",
              is_destructive: true,
            ) {
              await Server.setup.remove(id, @decision.seen)
              await on.close()
            }
          }
        >
          "Remove"
        </button>
        <button type="button" on.click={on.close()}>"Cancel"</button>
        <button class="primary">"Save"</button>
      </footer>
    </form>
  </dialog.Dialog>
}

view EntryFields(edit entry: Draft<Entry>, others: List<Text>) {
  var search = ""

  <div class="pair">
    <Field
      label="Name"
      id="neighborhood-name"
      value={edit @entry.name}
      required
      autofocus
      autocomplete="off"
    />
    <Field label="Population" inputmode="numeric" value={edit @entry.population} required/>
  </div>
  <div class="stack tight" form-part={edit @entry.borders}>
    <label for="borders">"Borders"</label>
    <combobox.MultiSelect
      id="borders"
      placeholder="Type a neighbor's name"
      chosen={options(@entry.borders.value() else [])}
      options={options(others.filter(name => text_search.contains(name, @search)))}
      on.search={@search = value}
      on.change={@entry.borders.set(value.map(option => option.value))}
    />
  </div>
}

fn options(names: [Text]) -> List<combobox.Option> {
  names.map(name => combobox.Option { value: name, label: name })
}

pub view PasteNeighborhoods(id: Text, on.close) {
  <dialog.Dialog aria-label="Paste neighborhoods" on.close={on.close()}>
    <h2>"Paste neighborhoods"</h2>
    <form
      on.submit={
        await Server.setup.paste(id, form)
        await on.close()
      }
    >
      <p class="muted">
        "Give each a line, with its name, its population and its neighbors. Separate them with commas, or copy the cells from a spreadsheet. A border only needs listing on one side."
      </p>
      <textarea
        name="rows"
        aria-label="Rows"
        class="tall"
        placeholder="Old Town, 6120, Mill End, Southbank\nMill End, 3670\nSouthbank, 5610"
        required
        autofocus
      ></textarea>
      <footer>
        <button type="button" on.click={on.close()}>"Cancel"</button>
        <button class="primary">"Add them"</button>
      </footer>
    </form>
  </dialog.Dialog>
}
