// When a commissioner is told that their text may not have been saved. The banner is Stet's own.
import random
import test_tabs { BrowserTab, css }
import server/scenarios { TestClient, wait }
import ../share/town { the_row }
import ./account { signed_in }
import ./call_helpers {
  correct_now, entered, opened, saved_borders, saved_corrections, saved_town, seen_town,
}
import ./exercises
import ./main { play }
import ./people { invited }
import ./screen_helpers { LimitsSteps, correct_by_form, take_limits_steps }

with scenarios, test_tabs

// The words that such banners quote, sorted.
fn quoted(tab: BrowserTab) -> List<Text> {
  banners = tab.screen().split_text("may not have been saved").list().map(it => Text(it))
  banners[1..]
    .flat_map(banner => {
      quote = banner.cut_text("“").1 else panic("a banner quotes what was typed")
      quote.cut_text("”").0.replace(",", "").words().list().map(it => Text(it))
    })
    .sorted()
}

// The banner stays until it's dismissed, so this covers the steps before it too.
fn stays_quiet(tab: BrowserTab) -> Bool {
  was_quiet = quoted(tab).is_empty()
  wait(1m)
  was_quiet and quoted(tab).is_empty()
}

// ## Correcting a population

test "a figure that's saved after the warning isn't said to be lost" {
  play(() => {
    admin = signed_in("admin")
    id = opened(admin, the_row())
    tab = admin.open_tab("/exercises/{id}/setup")
    correct_by_form(tab, "B", "25")
    if each(false, true) {
      tab.click("Don't save")
      expect tab.value("Population") == "25" and stays_quiet(tab)
      tab.click("Save")
    }

    tab.click("Save anyway")
    expect tab.count(css("dialog")) == 0 and saved_corrections(admin, id) == [(1, 10, 25)]
    expect stays_quiet(tab)
  })
}

test "a figure that's refused after the warning stays in its form, and isn't said to be lost" {
  play(() => {
    (admin, (cy, _)) = (signed_in("admin"), invited("cy", :commissioner))
    id = opened(admin, the_row())
    tab = admin.open_tab("/exercises/{id}/setup")
    correct_by_form(tab, "B", "25")
    correct_now(cy, id, 1, 12)
    wait(each(0s, 5s))
    tab.click("Save anyway")
    expect tab.has_text(css("dialog form"), "Someone has corrected B to 12")
    expect tab.value("Population") == "25" and saved_corrections(admin, id) == [(1, 10, 12)]
    expect stays_quiet(tab)
  })
}

// Whatever B has, 25 and 26 leave no valid plan.
table Figure     | text: Str {
  dead_end       | "25"
  other_dead_end | "26"
  harmless       | "12"
  too_large      | "31"
  not_a_number   | "ten"
}

type Line = sound | losing_a_reply | slow
type Answer = accept(Line) | decline | accept_after_someone_else
data Attempt { figure: Figure, line: Line, answer: Answer }
type Attempts = List<Attempt> where 1 <= it.size <= 2

fn click_over(line: Line, tab: BrowserTab, label: Str) {
  tab.set_network(
    match line {
      :sound => :ok
      :losing_a_reply => :lost_reply(1)
      :slow => :late_request(5s)
    },
    optional: true,
  )

  tab.click(label)
  if line != :sound { wait(10s) }
  tab.set_network(:ok)
}

test "a corrected figure is saved or still in its form, and never said to be lost" (
  attempts: Attempts,
) {
  set_time_limit(2m)
  play(() => {
    admin = signed_in("admin")
    id = opened(admin, the_row())
    tab = admin.open_tab("/exercises/{id}/setup")
    for attempt in attempts {
      if tab.count(css("dialog")) == 0 { tab.click("Correct population of B") }
      tab.type("Population", attempt.figure.text)
      click_over(attempt.line, tab, "Save")
      if tab.is_visible("Save anyway") {
        match attempt.answer {
          :accept(line) => click_over(line, tab, "Save anyway")
          :decline => tab.click("Don't save")
          :accept_after_someone_else => {
            correct_now(admin, id, 1, 13)
            tab.click("Save anyway")
          }
        }
      }

      is_closed = tab.count(css("dialog")) == 0
      saved = saved_town(admin, id).neighborhoods[1].population
      kept = if is_closed { "{saved}" } else { tab.value("Population") }
      expect kept == attempt.figure.text and quoted(tab).is_empty()
    }
  })
}

// ## Adding and editing a neighborhood

// Opens the exercise from somewhere else, which takes setup's forms off every screen.
fn open_elsewhere(commissioner: TestClient, id: Str) {
  commissioner.send(Server.exercises.open(id, seen_town(commissioner, id)))
  wait(5s)
}

test "a neighbor that was chosen is quoted, if the exercise is opened before it's saved" {
  play(() => {
    admin = signed_in("admin")
    id = entered(admin, the_row())
    tab = admin.open_tab("/exercises/{id}/setup")
    tab.click(each("Edit A", "Add a neighborhood"))
    tab.type("Borders", "C")
    tab.press("enter")
    open_elsewhere(admin, id)
    expect tab.count(css("dialog")) == 0 and quoted(tab) == ["C"]
  })
}

test "a neighbor that's left in the box isn't said to be lost when adding is refused" {
  play(() => {
    admin = signed_in("admin")
    id = entered(admin, the_row())
    tab = admin.open_tab("/exercises/{id}/setup")
    (name, population, reason) = each(
      ("A", "10", "There's already a neighborhood called A."),
      ("G", "ten", "Enter a whole number."),
    )
    tab.click("Add a neighborhood")
    for (label, text) in [("Name", name), ("Population", population), ("Borders", "F")] {
      tab.type(label, text)
    }

    tab.click("Add")
    expect tab.is_visible(reason) and stays_quiet(tab)
    if name == "A" { tab.type("Name", "G") } else { tab.type("Population", "10") }
    tab.click("Add")
    expect saved_borders(admin, id, "G") == ["F"] and tab.value("Borders") == ""
    expect stays_quiet(tab)
  })
}

test "a neighbor that's left in the box isn't said to be lost when an edit is refused" {
  play(() => {
    admin = signed_in("admin")
    id = entered(admin, the_row())
    tab = admin.open_tab("/exercises/{id}/setup")
    tab.click("Edit A")
    tab.type("Name", "B")
    tab.type("Borders", "C")
    tab.click("Save")
    expect tab.is_visible("There's already a neighborhood called B.") and stays_quiet(tab)
    tab.type("Name", "G")
    tab.click("Save")
    expect saved_borders(admin, id, "G") == ["B", "C"] and stays_quiet(tab)
  })
}

type FormStep = name(Text) | population(Text) | leave(Text) | pick(Text) | send

// What the form holds. `left` is the text that's still under "Borders".
data Form { name: Text = "", population: Text = "", chosen: List<Text> = [], left: Text = "" }

const form_of_a = Form { name: "A", population: "10", chosen: ["B"] }

// A pass through the form takes one step from each of these, or skips it.
const form_steps: List<List<FormStep>> = [
  [:name("G"), :name("D"), :name("A")],
  [:population("12"), :population("ten"), :population("10")],
  [:pick("B"), :pick("C"), :pick("E")],
  [:leave("B"), :leave("C"), :leave("F"), :leave("Nowhere")],
  [:send],
]

fn Form.take_step(edit self, tab: BrowserTab, step: FormStep) {
  match step {
    :name(text) => {
      tab.type("Name", text)
      @name = text
    }
    :population(text) => {
      tab.type("Population", text)
      @population = text
    }
    :leave(text) => {
      tab.type("Borders", text)
      @left = text
    }
    :pick(name) => {
      tab.type("Borders", name)
      tab.press("enter")
      @chosen.push_unique(name)
      @left = ""
    }
    :send => {
      tab.press_in("Population", "enter")
      wait(1s)

      // A blank field stops the form before it looks in the box.
      if @name != "" and @population != "" and @left is not ("" | "Nowhere") {
        @chosen.push_unique(replace(edit @left, ""))
      }
    }
  }
}

fn Form.is_acceptable(self, saved: Form) -> Bool {
  (@name == "G" or @name == "A" == saved.name) and @population is ("10" | "12") and @left.is_empty()
}

// What it holds that isn't saved, sorted.
fn Form.unsaved(self, saved: Form) -> List<Text> {
  var words = @chosen.filter(it => not saved.chosen.has(it))
  if not @left.is_empty() and not @chosen.has(@left) { words.push(@left) }
  if @name != saved.name { words.push(@name) }
  if @population != saved.population { words.push(@population) }
  words.sorted()
}

// A form that's saved ends the steps. Any other is taken away after them.
fn try_steps(admin: TestClient, tab: BrowserTab, is_adding: Bool, steps: [FormStep]) {
  id = entered(admin, the_row())
  tab.visit("/exercises/{id}/setup")
  tab.click(if is_adding { "Add a neighborhood" } else { "Edit A" })
  saved = if is_adding { Form {} } else { form_of_a }
  var form = copy saved
  for step in steps {
    form.take_step(tab, step)
    expect quoted(tab).is_empty()
    if step is :send and form.is_acceptable(saved) {
      expect saved_borders(admin, id, form.name) == form.chosen.sorted()
      return
    }
  }

  open_elsewhere(admin, id)
  expect quoted(tab) == form.unsaved(saved)
}

test "a neighborhood's form is only quoted once it's taken away, and then just what was lost" {
  set_time_limit(5m)
  play(() => {
    (admin, is_adding) = (signed_in("admin"), each(false, true))
    tab = admin.open_tab("/")
    var dice = random.new(if is_adding { 1 } else { 2 })
    for _ in 0..16 {
      var steps = List<FormStep>()
      for _ in 0..=dice.below(3) {
        for choices in form_steps {
          if dice.below(3) > 0 { steps.push(choices[dice.below(choices.size)]) }
        }
      }

      try_steps(admin, tab, is_adding, steps)
    }
  })
}

// ## Typing back what's saved

test "a limit that's typed back isn't said to be lost when the exercise is opened" {
  play(() => {
    admin = signed_in("admin")
    id = entered(admin, the_row())
    tab = admin.open_tab("/exercises/{id}/setup")
    tab.type("Largest", "40")
    if each(false, true) {
      tab.click("Open to residents")
      expect tab.screen().contains("Save the limits first.")
    }

    tab.type("Largest", each("30", "030"))
    if each(true, false) {
      for label in ["Open to residents", "Open it"] { tab.click(label) }
    } else {
      open_elsewhere(admin, id)
    }

    expect tab.is_visible("This map is fixed") and stays_quiet(tab)
    expect saved_town(admin, id).limits == the_row().limits
  })
}

test "a limit that isn't saved is quoted when someone else opens the exercise" {
  play(() => {
    (admin, (cy, _)) = (signed_in("admin"), invited("cy", :commissioner))
    id = entered(admin, the_row())
    tab = admin.open_tab("/exercises/{id}/setup")
    largest = each("40", "300")  // The second is the saved limit until its last key.
    tab.type("Largest", largest)
    open_elsewhere(cy, id)
    expect tab.is_visible("This map is fixed") and quoted(tab) == [largest]
  })
}

test "typing through the saved limits leaves the text and the caret where they were" {
  play(() => {
    admin = signed_in("admin")
    tab = admin.open_tab("/exercises/{entered(admin, the_row())}/setup")
    rest = each("30", "030")
    tab.type("Largest", "1{rest}")
    for key in ["home", "delete", "2"] { tab.press(key) }
    expect tab.value("Largest") == "2{rest}"
  })
}

test "a limit that isn't saved comes back after a reload, beside one that is" {
  play(() => {
    admin = signed_in("admin")
    tab = admin.open_tab("/exercises/{entered(admin, the_row())}/setup")
    tab.type("Smallest", "10")
    if each(true, false) { tab.click("Save limits") } else { tab.type("Smallest", "20") }
    tab.type("Largest", "40")
    tab.reload()
    expect tab.value("Largest") == "40" and stays_quiet(tab)
  })
}

test "opening an exercise quotes its limits just if the form shows others than are saved" (
  steps: LimitsSteps,
) {
  set_time_limit(2m)
  play(() => {
    admin = signed_in("admin")
    id = entered(admin, the_row())
    tab = admin.open_tab("/exercises/{id}/setup")
    take_limits_steps(admin, id, tab, steps)
    (saved, earlier) = (saved_town(admin, id).limits, quoted(tab))
    lost = [("Smallest", saved.smallest), ("Largest", saved.largest)]
      .filter(((label, limit)) => tab.value(label) != "{limit}")
      .map(((label, _)) => tab.value(label))
    open_elsewhere(admin, id)
    expect earlier.is_empty() or steps.has(:reload)
    expect lost.all(text => text.is_empty() or quoted(tab).has(text))
    if lost.is_empty() { expect quoted(tab) == earlier }
  })
}

test "an exercise's details are quoted just where they differ from what's saved" {
  set_time_limit(2m)
  play(() => {
    (admin, (cy, cy_id)) = (signed_in("admin"), invited("cy", :commissioner))
    tab = cy.open_tab("/exercises/{entered(admin, the_row())}/setup")
    fields = [
      ("Title", "Saved", "Typed"),
      ("Guidance for residents", "Kept", "Lost"),
      ("Deadline (optional)", "2027-04-01T17:00", "2027-05-01T17:00"),
    ]
    for label in ["Manage", "Edit title, guidance and deadline"] { tab.click(label) }
    for (label, saved, _) in fields { tab.type(label, saved) }
    for label in ["Save", "Manage", "Edit title, guidance and deadline"] { tab.click(label) }

    var lost = List<Text>()
    for (label, saved, other) in fields {
      tab.type(label, other)
      if each(true, false) { tab.type(label, saved) } else { lost.push(other) }
    }

    admin.send(Server.people.set_role(cy_id, :resident))
    wait(5s)
    expect tab.count(css("dialog")) == 0 and quoted(tab) == lost.sorted()
  })
}
