// What scenes in several files do through the page.
import calls { Edit }
import test_tabs { BrowserTab, css }
import server/scenarios { TestClient, becomes_true, wait }
import ../share/limits { Limits }
import ../share/plan { Plan }
import ../share/town { Place, Town, six_blocks }
import ./account { joined, signed_in }
import ./call_helpers { opened, save_draft, saved_town }
import ./drafts
import ./sample_town { alder_bay }
import ./setup

// What `dialog.confirm` shows.
pub const question = "dialog.confirm"

// ## Drawing

// Opens someone's drawing screen. Any districts are saved as their draft first.
pub fn drawing_tab(
  author: TestClient,
  id: Str,
  districts: List<List<Place>>? = none,
) -> BrowserTab {
  if districts is some(drawn) { save_draft(author, id, Plan { districts: drawn }) }
  author.open_tab("/exercises/{id}/draw")
}

// The same for Ann, who has just joined, in a new exercise.
pub fn anns_tab(town: Town = six_blocks(), districts: List<List<Place>>? = none) -> BrowserTab {
  drawing_tab(joined("ann"), opened(signed_in("admin"), town), districts)
}

pub fn exercise_id(tab: BrowserTab) -> Text { Text(tab.address().split('/').list()[2]) }

// Ann's draft of the exercise that a tab shows, as the server has it.
pub fn saved_draft(tab: BrowserTab) -> Plan {
  signed_in("ann").send(Server.drafts.mine(exercise_id(tab))).plan
}

pub fn add_each(tab: BrowserTab, names: [Str]) {
  for name in names { tab.click("Add {name}") }
}

pub fn members(tab: BrowserTab) -> List<Text> { tab.texts(css(".members button")) }

// What the screen says within two seconds.
pub fn outlook(tab: BrowserTab) -> Text {
  expect becomes_true(2s, () => tab.count(css(".outlook strong")) == 1)
  tab.texts(css(".outlook strong"))[0]
}

pub fn finish(tab: BrowserTab) {
  expect outlook(tab) == "Can be finished"
  tab.click("Finish it for me")
}

// How many neighborhoods the map shows as filled in, both by stripes and in words.
pub fn filled_in(tab: BrowserTab) -> Int {
  count = tab.count(css(".map .hatched"))
  expect tab.texts(css(".map text")).count(label => label.ends_with("filled in")) == count
  count
}

// District 1 cuts off The Spit and ends with `last`, and District 2 is begun on The Spit.
pub fn tab_on_the_spit(last: Str) -> BrowserTab {
  tab = anns_tab(alder_bay())
  add_each(tab, ["Salt Marsh", "Dockyards", "Little Lisbon", "Union Station", last])
  tab.click("Go on to District 2")
  tab.click("Add The Spit")
  tab
}

// ## Setting up and correcting

pub fn correct_by_form(office: BrowserTab, name: Str, typed: Str) {
  office.click("Correct population of {name}")
  office.type("Population", typed)
  office.click("Save")
}

pub table LimitsEntry | label: Str | text: Str {
  lower               | "Smallest" | "10"
  as_low              | "Smallest" | "20"
  crossed             | "Smallest" | "50"
  blank               | "Smallest" | ""
  higher              | "Largest"  | "40"
  as_high             | "Largest"  | "30"
  not_a_number        | "Largest"  | "4o"
}

pub type LimitsStep = enter(LimitsEntry) | save | saved_elsewhere(is_wider: Bool) | reload
pub type LimitsSteps = List<LimitsStep> where it.size <= 6

pub fn take_limits_steps(admin: TestClient, id: Str, tab: BrowserTab, steps: [LimitsStep]) {
  for step in steps {
    match step {
      :enter(entry) => tab.type(entry.label, entry.text)
      :save => tab.click("Save limits")
      :saved_elsewhere(is_wider) => {
        was = saved_town(admin, id).limits
        limits = Limits { smallest: 20, largest: if is_wider { 40 } else { 30 } }
        _ = admin.send(Server.setup.set_limits(id, Edit.of(was, limits)))
      }
      :reload => tab.reload()
    }

    wait(3s)
  }
}
