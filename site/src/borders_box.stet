// The box in which a commissioner chooses a neighborhood's neighbors.
import calls
import editing { Draft }
import text_search
import widgets/combobox
import ../../share/entries { Entry, find }
import ../../share/town { Town }
import ./lost_text { AlsoQuoted, unquoted_if }

// The text under "Borders", which isn't part of the form's draft until a neighbor is chosen.
pub helper borders_box(town: Town, own_name: Text? = none) {
  var typed = ""
  var times_emptied = 0
  pub live generation = @times_emptied  // A MultiSelect is emptied by giving it a new key.

  // The neighborhood whose whole name is typed.
  live named = find(town, @typed).map(place => town.name(place))

  // The neighbor that counts as chosen while it's still in the box, if there is one.
  pub live left_in: List<Text> = if @named is some(name) and name != own_name { [name] } else { [] }

  // Enter picks the first. That's the one that's named, even if it's chosen already or is this
  // neighborhood, or Enter would pick some other. Its blank value keeps it from being left out.
  pub live offered: List<combobox.Option> = {
    others = town.neighborhoods.map(it => "{it.name}").filter(it => it != own_name and it != @named)
    rest = options(others.filter(name => text_search.contains(name, @typed)))
    if @named is some(label) { [combobox.Option { value: "", label }] + rest } else { rest }
  }

  pub fn search(text: Text) { @typed = text }

  // A form calls this before it's sent, so that what's left in the box is saved or stops it.
  pub fn choose_typed(edit entry: Draft<Entry>) {
    if @typed.is_empty() { return }
    if not @typed.is_blank() {
      name = @named else fail calls.invalid(
        "No neighborhood is called “{@typed.trim()}”. Choose one from the list, or clear the box.",
        field: "borders",
      )
      if name == own_name {
        fail calls.invalid("{name} can't border itself.", field: "borders")
      }

      entry.borders.set(each_once((entry.borders.value() else []) + [name]))
    }

    @typed = ""
    @times_emptied += 1
  }
}

// `saved` is none while a neighborhood is being added.
pub view BordersBox(
  edit entry: Draft<Entry>,
  saved: read Entry?,
  box: borders_box,
  form_id: HtmlName,
) {
  live chosen = @entry.borders.value() else []
  live unsaved = each_once(@chosen + box.left_in).filter(name => saved?.borders.has(name) != true)

  <div class="stack tight borders" form-part={edit @entry.borders}>
    <label for="borders">"Borders"</label>
    // AlsoQuoted answers for a whole name, which isn't lost when it leaves the box for a chip.
    <combobox.MultiSelect
      id="borders"
      placeholder="Type a neighbor's name"
      chosen={options(@chosen)}
      key={box.generation}
      form-value={unquoted_if(not box.left_in.is_empty())}
      options={box.offered}
      on.search={box.search(value)}
      on.change={@entry.borders.set(each_once(value.map(option => option.label)))}
    />
  </div>
  <AlsoQuoted form_id={form_id} name="unsaved_borders" text={@unsaved.join(", ")}/>
}

fn each_once(names: [Text]) -> List<Text> {
  var kept = List<Text>()
  for name in names { kept.push_unique(name) }
  kept
}

fn options(names: [Text]) -> List<combobox.Option> {
  names.map(name => combobox.Option { value: name, label: name })
}
