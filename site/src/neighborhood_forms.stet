// The dialogs in which a commissioner adds and edits neighborhoods.
import calls
import editing { Draft }
import text_search
import widgets/combobox
import widgets/dialog
import ../../share/entries { Entry, find }
import ../../share/town { Town }
import ../../src/setup
import ./heading_notice
import ./layout { Field }
import ./lost_text { AlsoQuoted, unquoted_if, unquoted_if_saved }

const form_id: HtmlName = "neighborhood"
const name_field_id: HtmlName = "neighborhood-name"

// This stays open, since a commissioner usually has more to add.
pub view AddNeighborhood(id: Text, town: Town, on.close) {
  var draft = Draft<Entry>.blank()
  var last_added = ""
  live box = borders_box(town, own_name: none)

  <dialog.Dialog aria-label="New neighborhood" on.close={on.close()}>
    <h2>"New neighborhood"</h2>
    <form
      id={form_id}
      edits={edit @draft}
      key={id}
      on.submit={
        @box.choose_typed(edit @draft)
        await Server.setup.add(id, form)
        @last_added = @draft.name.text()
        form.reset()
        Window.focus(name_field_id)
      }
    >
      <EntryFields entry={edit @draft} saved={none} box={@box}/>
      <p role="status" class="success">
        if not @last_added.is_empty() { "Added {@last_added}." }
      </p>
      <footer>
        <button type="button" on.click={on.close()}>"Done"</button>
        <button class="primary">"Add"</button>
      </footer>
    </form>
  </dialog.Dialog>
}

pub view EditNeighborhood(id: Text, town: Town, entry: Entry, on.close) {
  var draft = Draft.of(entry)
  live decision = calls.deciding_on(entry)
  live box = borders_box(town, own_name: entry.name)

  <dialog.Dialog aria-label="Edit neighborhood" on.close={on.close()}>
    <h2>{entry.name}</h2>
    <form
      id={form_id}
      edits={edit @draft}
      key={entry.name}
      on.submit={
        @box.choose_typed(edit @draft)
        await Server.setup.update(id, entry.name, form)
        await on.close()
      }
    >
      <EntryFields entry={edit @draft} saved={entry} box={@box}/>
      <footer>
        <button
          type="button"
          class="ghost apart"
          on.click={
            if await dialog.confirm(
              "Remove {entry.name} and its borders?",
              accept: "Remove it",
              is_destructive: true,
            ) {
              await Server.setup.remove(id, @decision.seen)
              await on.close()
            }
          }
        >
          "Remove"
        </button>
        <button type="button" on.click={on.close()}>"Cancel"</button>
        <button class="primary">"Save"</button>
      </footer>
    </form>
  </dialog.Dialog>
}

// The text under "Borders", which isn't part of the form's draft until a neighbor is chosen.
helper borders_box(town: Town, own_name: Text? = none) {
  var typed = ""
  var times_emptied = 0
  pub live generation = @times_emptied  // A MultiSelect is emptied by giving it a new key.

  // The neighborhood whose whole name is typed.
  live named = find(town, @typed).map(place => town.name(place))

  // The neighbor that counts as chosen while it's still in the box, if there is one.
  pub live left_in: List<Text> = if @named is some(name) and name != own_name { [name] } else { [] }

  // Enter picks the first. That's the one that's named, even if it's chosen already or is this
  // neighborhood, or Enter would pick some other. Its blank value keeps it from being left out.
  pub live offered: List<combobox.Option> = {
    others = town.neighborhoods.map(it => "{it.name}").filter(it => it != own_name and it != @named)
    rest = options(others.filter(name => text_search.contains(name, @typed)))
    if @named is some(label) { [combobox.Option { value: "", label }] + rest } else { rest }
  }

  pub fn search(text: Text) { @typed = text }

  // A form calls this before it's sent, so that what's left in the box is saved or stops it.
  pub fn choose_typed(edit entry: Draft<Entry>) {
    if @typed.is_empty() { return }
    if not @typed.is_blank() {
      name = @named else fail calls.invalid(
        "No neighborhood is called “{@typed.trim()}”. Choose one from the list, or clear the box.",
        field: "borders",
      )
      if name == own_name {
        fail calls.invalid("{name} can't border itself.", field: "borders")
      }

      entry.borders.set(each_once((entry.borders.value() else []) + [name]))
    }

    @typed = ""
    @times_emptied += 1
  }
}

view EntryFields(edit entry: Draft<Entry>, saved: read Entry?, box: borders_box) {
  live chosen = @entry.borders.value() else []
  live unsaved = each_once(@chosen + box.left_in).filter(name => saved?.borders.has(name) != true)

  <div class="pair">
    <Field
      label="Name"
      id={name_field_id}
      value={edit @entry.name}
      form-value={if saved is some(was) { unquoted_if_saved(@entry.name.value(), was.name) }}
      required
      autofocus
      autocomplete="off"
    />
    <Field
      label="Population"
      inputmode="numeric"
      value={edit @entry.population}
      form-value={
        if saved is some(was) { unquoted_if_saved(@entry.population.value(), was.population) }
      }
      required
    />
  </div>
  <div class="stack tight borders" form-part={edit @entry.borders}>
    <label for="borders">"Borders"</label>
    // AlsoQuoted answers for a whole name, which isn't lost when it leaves the box for a chip.
    <combobox.MultiSelect
      id="borders"
      placeholder="Type a neighbor's name"
      chosen={options(@chosen)}
      key={box.generation}
      form-value={unquoted_if(not box.left_in.is_empty())}
      options={box.offered}
      on.search={box.search(value)}
      on.change={@entry.borders.set(each_once(value.map(option => option.label)))}
    />
  </div>
  <AlsoQuoted form_id={form_id} name="unsaved_borders" text={@unsaved.join(", ")}/>
}

fn each_once(names: [Text]) -> List<Text> {
  var kept = List<Text>()
  for name in names { kept.push_unique(name) }
  kept
}

fn options(names: [Text]) -> List<combobox.Option> {
  names.map(name => combobox.Option { value: name, label: name })
}

pub view PasteNeighborhoods(id: Text, on.close) {
  <dialog.Dialog aria-label="Paste neighborhoods" on.close={on.close()}>
    <h2>"Paste neighborhoods"</h2>
    <form
      on.submit={
        heading = await Server.setup.paste(id, form)
        heading_notice.note_paste(id, heading)
        await on.close()
      }
    >
      <p class="muted">
        "Give each a line, with its name, its population and its neighbors. Separate them with commas, or copy the cells from a spreadsheet. A border only needs listing on one side."
      </p>
      <textarea
        name="rows"
        aria-label="Rows"
        class="tall"
        placeholder="Old Town, 6120, Mill End, Southbank\nMill End, 3670\nSouthbank, 5610"
        required
        autofocus
      ></textarea>
      <footer>
        <button type="button" on.click={on.close()}>"Cancel"</button>
        <button class="primary">"Add them"</button>
      </footer>
    </form>
  </dialog.Dialog>
}
