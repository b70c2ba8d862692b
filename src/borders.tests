// What becomes of the text under "Borders", when a neighborhood is added or edited.
import random
import test_tabs { BrowserTab, css }
import server/scenarios { TestClient }
import ../share/limits { Limits }
import ../share/town { Neighborhood, Town }
import ./account { signed_in }
import ./call_helpers { entered, saved_borders, saved_town }
import ./main { play }

with scenarios, test_tabs

// Each longer name is entered before the shorter one that's part of it.
const names: List<Text> = ["Ward 10", "Ward 1", "Upper Mill", "Mill"]

fn four_with_no_borders(admin: TestClient) -> Text {
  entered(admin, Town {
    limits: Limits { smallest: 20, largest: 30 },
    neighborhoods: names.map(name => Neighborhood { name, population: 10 }),
  })
}

fn fill_in(tab: BrowserTab, name: Str) {
  tab.type("Name", name)
  tab.type("Population", "5")
}

test "a whole name is picked by Enter, or counts as chosen if it's left in the box" {
  play(() => {
    admin = signed_in("admin")
    id = four_with_no_borders(admin)
    tab = admin.open_tab("/exercises/{id}/setup")
    tab.click("Add a neighborhood")
    fill_in(tab, "X")
    tab.type("Borders", "ward 1")
    tab.press("enter")
    tab.click("Add")
    expect saved_borders(admin, id, "X") == ["Ward 1"]

    fill_in(tab, "Y")
    tab.type("Borders", "Mill")
    tab.click("Add")
    expect saved_borders(admin, id, "Y") == ["Mill"] and tab.value("Borders") == ""

    fill_in(tab, "Z")
    tab.click("Add")
    expect saved_borders(admin, id, "Z") == []
  })
}

test "part of a name adds nothing, and the form says why and keeps what was entered" {
  play(() => {
    admin = signed_in("admin")
    id = four_with_no_borders(admin)
    tab = admin.open_tab("/exercises/{id}/setup")
    tab.click("Add a neighborhood")
    fill_in(tab, "X")
    tab.type("Borders", "Mil")
    tab.click("Add")
    expect saved_borders(admin, id, "X") is none
    expect tab.texts(css(".form-error"))
      == ["Borders: No neighborhood is called “Mil”. Choose one from the list, or clear the box."]
    expect ["Name", "Population", "Borders"].map(it => tab.value(it)) == ["X", "5", "Mil"]

    tab.type("Borders", "")
    tab.click("Add")
    expect saved_borders(admin, id, "X") == [] and tab.count(css(".form-error")) == 0
  })
}

test "an edit saves the name that's left in the box, unless it's the neighborhood's own" {
  play(() => {
    admin = signed_in("admin")
    id = four_with_no_borders(admin)
    tab = admin.open_tab("/exercises/{id}/setup")
    tab.click("Edit Ward 1")
    tab.type("Borders", "Ward")
    tab.click(css("dialog [role=option]", text: "Ward 10"))
    tab.type("Borders", "Upper Mill")
    tab.click("Save")
    expect saved_borders(admin, id, "Ward 1") == ["Ward 10", "Upper Mill"]

    before = saved_town(admin, id)
    tab.click("Edit Ward 1")
    tab.type("Population", "12")
    tab.type("Borders", "Ward 1")
    tab.click("Save")
    expect saved_town(admin, id) == before
    expect tab.texts(css(".form-error")) == ["Borders: Ward 1 can't border itself."]
    expect tab.value("Population") == "12" and tab.value("Borders") == "Ward 1"
  })
}

test "a name that's left in the box is still chosen after the form has been refused" {
  play(() => {
    admin = signed_in("admin")
    id = four_with_no_borders(admin)
    tab = admin.open_tab("/exercises/{id}/setup")
    tab.click("Add a neighborhood")
    fill_in(tab, each("", "ward 10"))
    tab.type("Borders", "Mill")
    tab.click("Add")
    expect saved_town(admin, id).size() == 4
    fill_in(tab, "X")
    tab.click("Add")
    expect saved_borders(admin, id, "X") == ["Mill"]
  })
}

// ## Whatever is typed

// Some text for the box, and the neighborhood whose whole name it is.
data Typed { text: Text, means: Text? = none }

fn whole_names() -> List<Typed> {
  names.flat_map(name => {
    spellings: List<Text> = [
      name,
      "  {name.upper_ascii()} ",
      name.replace(" ", " \u{a0}") + "\u{a0}",
    ]
    spellings.map(text => Typed { text, means: name })
  })
}

// X is added, and any other is edited. Each of `picks` is typed and followed by Enter.
fn try_form(admin: TestClient, tab: BrowserTab, name: Str, picks: [Typed], leftover: Typed) {
  id = four_with_no_borders(admin)
  before = saved_town(admin, id)
  tab.visit("/exercises/{id}/setup")
  tab.click(if name == "X" { "Add a neighborhood" } else { "Edit {name}" })
  fill_in(tab, name)
  for pick in picks {
    tab.type("Borders", pick.text)
    tab.press("enter")
  }

  tab.type("Borders", leftover.text)
  tab.press_in("Population", "enter")
  named = (picks + [leftover]).filter_map(it => it.means)
  is_unusable = not leftover.text.is_blank() and (leftover.means is none or leftover.means == name)
  if is_unusable or named.has(name) {
    expect saved_town(admin, id) == before and tab.count(css(".form-error")) == 1
    expect tab.value("Population") == "5"
    if is_unusable { expect tab.value("Borders") == leftover.text }
  } else {
    expect saved_borders(admin, id, name) == names.filter(it => named.has(it))
    if name == "X" { expect tab.value("Borders") == "" }
  }
}

test "a form saves just the borders that were named, or saves nothing and says why" {
  set_time_limit(5m)
  play(() => {
    (admin, name) = (signed_in("admin"), each("X", "Ward 1", "Mill"))
    (tab, whole) = (admin.open_tab("/"), whole_names())
    others = ["", "  ", "Ward", "Upper", "ill", "Ward1", "Nowhere", "X"].map(text => Typed { text })
    var dice = random.new(name.size)
    for leftover in whole + others {
      picks = List.filled_by(dice.below(4), _ => whole[dice.below(whole.size)])
      try_form(admin, tab, name, picks, leftover)
    }

    // A name that's chosen already is typed again.
    for pick in whole.filter(it => it.text == it.means) {
      try_form(admin, tab, name, [pick, pick], Typed { text: "" })
    }
  })
}
