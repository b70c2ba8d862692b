import tasks
import test_tabs { BrowserTab, css }
import server/scenarios { TestClient, becomes_true, kill, start, wait }
import ../share/limits { Limits }
import ../share/plan { Plan, in_threes, in_twos }
import ../share/town { grid_town, row_town, the_row }
import ./account { joined, signed_in }
import ./call_helpers {
  correct_now, entered, opened, saved_corrections, saved_town, seen_town, set_deadline,
}
import ./exercises
import ./main { play }
import ./people { invited }
import ./proposals
import ./results
import ./sample_town { alder_bay }
import ./screen_helpers { add_each, correct_by_form, drawing_tab, members }

with scenarios

fn populations(client: TestClient, id: Str) -> List<Int> {
  saved_town(client, id).neighborhoods.map(it => Int(it.population))
}

test "a correction changes one population, is listed for good, and isn't listed in a copy" {
  play(() => {
    (admin, bo) = (signed_in("admin"), joined("bo"))
    id = opened(admin, the_row())
    bo.send(Server.proposals.submit(id, in_twos))
    var expected = copy saved_town(admin, id)
    tallies = admin.send(Server.results.tallies(id))
    correct_now(admin, id, 0, 15)
    expect admin.send(Server.results.summaries(id)).map(it => it.populations) == [[25, 20, 20]]
    expect admin.send(Server.results.tallies(id)) == tallies

    for _ in 0..2 { correct_now(admin, id, 0, 12) }
    kill()
    start([])
    expected.neighborhoods[0].population = 12
    expect saved_town(bo, id) == expected
      and saved_corrections(bo, id) == [(0, 10, 15), (0, 15, 12)]
    expect bo.send(Server.proposals.mine(id))?.plan == in_twos

    copy_id = admin.send(Server.exercises.duplicate(id))
    expect saved_town(admin, copy_id) == expected and saved_corrections(admin, copy_id).is_empty()
  })
}

test "a figure with which the map couldn't have been opened is refused" {
  play(() => {
    admin = signed_in("admin")
    (row, pair) = (opened(admin, the_row()), opened(admin, row_town([10, 10], 20, 30)))
    expect correct_now(admin, row, 0, 31) fails e
      and e.message == "A alone has more people than the largest district may."
    expect correct_now(admin, pair, 0, 5) fails e
      and e.message == "The map has 15 people, too few for a district."
    expect correct_now(admin, row, 6, 10) fails e and e.kind is :not_found
    expect saved_corrections(admin, row).is_empty() and saved_corrections(admin, pair).is_empty()
    expect populations(admin, row)[0] == 10 and populations(admin, pair)[0] == 10
  })
}

test "a figure is refused while it would put a submitted proposal outside the limits" {
  play(() => {
    (admin, ann, (bo, bo_id)) = (signed_in("admin"), joined("ann"), invited("bo"))
    (id, other_id) = (opened(admin, the_row()), opened(admin, the_row()))
    ann.send(Server.proposals.submit(id, in_threes))
    ann.send(Server.proposals.submit(other_id, in_threes))
    bo.send(Server.proposals.submit(id, in_twos))
    admin.send(Server.people.set_disabled(bo_id, each(false, true)))
    for (population, count) in [(9, "1"), (11, "1"), (21, "2")] {
      expect correct_now(admin, id, 0, population) fails e
        and e.message.contains("outside the limits in {count} submitted proposal")
    }

    expect saved_corrections(admin, id).is_empty()
    ann.send(Server.proposals.withdraw(id, Seen.of(in_threes)))
    correct_now(admin, id, 0, 20)
    expect ann.send(Server.proposals.submit(id, in_threes)) fails e
      and e.message == "District 1 has too many people."
  })
}

test "only a commissioner can correct a population, and only while the exercise is open" {
  play(() => {
    admin = signed_in("admin")
    id = opened(admin, the_row())
    expect correct_now(joined("ann"), id, 0, 12) fails e and e.kind is :forbidden
    expect correct_now(admin, entered(admin, the_row()), 0, 12) fails e
      and e.message.contains("hasn't been opened")

    is_by_hand = each(true, false)
    if is_by_hand {
      admin.send(Server.exercises.close(id))
    } else {
      set_deadline(admin, id, Clock.now() + 1h)
      wait(1h)
    }

    expect correct_now(admin, id, 0, 12) fails e and e.message.contains("until it's reopened")
    expect saved_corrections(admin, id).is_empty()
    if is_by_hand {
      admin.send(Server.exercises.open(id, seen_town(admin, id)))
    } else {
      set_deadline(admin, id, none)
    }

    correct_now(admin, id, 0, 12)
    expect saved_corrections(admin, id) == [(0, 10, 12)]
  })
}

test "a form that's behind saves nothing, even if the figure has been corrected back" {
  play(() => {
    admin = signed_in("admin")
    id = opened(admin, the_row())
    for population in [12, 10] { correct_now(admin, id, 0, population) }
    expect admin.send(Server.corrections.correct(id, 0, Seen.of(0), 14)) fails e
      and e.message.starts_with("Someone has corrected A to 10 since you opened this form")
    expect populations(admin, id)[0] == 10
  })
}

// ## At the same time

test "of corrections that are made at once, one is saved for each neighborhood" {
  play(() => {
    both = [signed_in("admin"), invited("cy", :commissioner).0]
    (id, other_place) = (opened(both[0], the_row()), each(0, 1))
    sent = [
      Server.corrections.correct(id, 0, Seen.of(0), 12),
      Server.corrections.correct(id, other_place, Seen.of(0), 14),
    ]
    saved = simulate(only: [], () => {
      tasks.map_index(2, i => both[i].post_call(sent[i]).status() == 200)
    })

    if other_place == 0 {
      winner = if saved[0] { 12 } else { 14 }
      expect saved[0] != saved[1] and saved_corrections(both[0], id) == [(0, 10, winner)]
      expect populations(both[0], id) == [winner, 10, 10, 10, 10, 10]
    } else {
      expect saved_corrections(both[0], id).sorted() == [(0, 10, 12), (1, 10, 14)]
      expect populations(both[0], id) == [12, 14, 10, 10, 10, 10]
    }
  })
}

test "of two corrections at once that together leave no valid plan, the second is asked about" {
  play(() => {
    both = [signed_in("admin"), invited("cy", :commissioner).0]
    id = opened(both[0], the_row())
    replies = simulate(only: [], () => {
      tasks.map_index(2, i => both[i].post_call(Server.corrections.correct(id, i, Seen.of(0), 16)))
    })

    expect replies.count(reply => reply.contains(no_plan_found)) == 1
    expect saved_corrections(both[0], id).size == 1
  })
}

test "of a correction and a proposal that clash and come at once, just one is saved" {
  play(() => {
    (admin, ann) = (signed_in("admin"), joined("ann"))
    id = opened(admin, the_row())
    saved = simulate(only: [], () => {
      tasks.map_index(2, i => match i {
        0 => admin.post_call(Server.corrections.correct(id, 0, Seen.of(0), 11)).status() == 200
        else => ann.post_call(Server.proposals.submit(id, in_threes)).status() == 200
      })
    })

    expect saved[0] != saved[1] and saved[0] == (populations(ann, id)[0] == 11)
    expect saved[1] == (ann.send(Server.proposals.mine(id)) is not none)
  })
}

test "a correction is listed once, even if the server crashes or its disk fails" {
  play(() => {
    admin = signed_in("admin")
    id = opened(admin, the_row())
    same_call = admin.with_header("idempotency-key", "correction")
    _ = simulate(() => same_call.post_call(Server.corrections.correct(id, 0, Seen.of(0), 12)))
    same_call.send(Server.corrections.correct(id, 0, Seen.of(0), 12))
    expect saved_corrections(admin, id) == [(0, 10, 12)] and populations(admin, id)[0] == 12
  })
}

// ## Through the page

// The list on the screen, without its dates.
fn shown(tab: BrowserTab) -> List<Text> {
  tab.texts(css(".corrections li")).map(line => Text(line.cut_text(" Mar ").0))
}

test "a correction reaches a resident at once, and she keeps her Undo and Redo" with test_tabs {
  play(() => {
    admin = signed_in("admin")
    id = opened(admin, alder_bay())
    ann = drawing_tab(joined("ann"), id)
    add_each(ann, ["Old Town", "Market Cross", "St. Brigid", "Harborside"])
    ann.click("Undo")
    expect ann.texts(css(".tile"))[0] == "District 1 15,550 people Needs 450 more"
    expect ann.count(css(".corrections")) == 0

    office = admin.open_tab("/exercises/{id}/setup")
    correct_by_form(office, "Old Town", "6620")
    expect becomes_true(5s, () => ann.texts(css(".total")) == ["16,050"])
    expect ann.texts(css(".district .badge")) == ["Within limits"]
    for tab in [ann, office] {
      expect tab.is_visible("24 neighborhoods · 93,170 people · 16,000 to 21,000 in a district")
      expect tab.texts(css(".corrections li")) == ["Old Town: 6,120 corrected to 6,620 Mar 1, 2027"]
      expect tab.has_text(css(".map"), "6,620")
    }

    ann.click("Redo")
    expect ann.texts(css(".total")) == ["20,770"]
    for _ in 0..2 { ann.click("Undo") }
    expect ann.texts(css(".total")) == ["12,000"]
  })
}

test "a proposal shows the new figures at once, and its tallies stay as they were" with test_tabs {
  play(() => {
    (admin, bo) = (signed_in("admin"), joined("bo"))
    id = opened(admin, the_row())
    bo.send(Server.proposals.submit(id, in_twos))
    (office, desk) =
      (admin.open_tab("/exercises/{id}/setup"), admin.open_tab("/exercises/{id}/proposals"))
    correct_by_form(office, "A", "15")
    expect becomes_true(5s, () => desk.texts(css("tbody tr > *")) == ["bo", "3", "5", "0"])
    expect desk.texts(css(".proposal .number")) == ["25 people", "20 people", "20 people"]
    desk.click("Kept together")
    expect desk.texts(css("tbody tr:first-child > *")) == ["A", "B", "Yes", "1 of 1", "100%"]
  })
}

test "the list is newest first, with each correction's date, and a copy has none" with test_tabs {
  play(() => {
    admin = signed_in("admin")
    id = opened(admin, the_row())
    correct_now(admin, id, 0, 15)
    wait(24h)
    office = admin.open_tab("/exercises/{id}/setup")
    for _ in 0..2 { correct_by_form(office, "A", "12") }
    for tab in [office, drawing_tab(joined("bo"), id)] {
      expect tab.texts(css(".corrections li"))
        == ["A: 15 corrected to 12 Mar 2, 2027", "A: 10 corrected to 15 Mar 1, 2027"]
    }

    office.click("Manage")
    office.click("Make a copy")
    expect office.texts(css("h1")) == ["Wards (copy)"] and shown(office).is_empty()
    expect office.texts(css("tbody tr > :nth-child(2)"))[0] == "12"
  })
}

test "the form says why a figure is refused" with test_tabs {
  play(() => {
    admin = signed_in("admin")
    id = opened(admin, the_row())
    office = admin.open_tab("/exercises/{id}/setup")
    (typed, reason) = each(
      ("31", "A alone has more people than the largest district may."),
      ("-1", "Enter a whole number from 0 to 1,000,000,000."),
      ("2.5", "Enter a whole number."),
    )
    correct_by_form(office, "A", typed)
    expect office.texts(css(".field-error")) == [reason]
    expect saved_corrections(admin, id).is_empty()
  })
}

test "a draft keeps its districts, though a correction makes one too large" with test_tabs {
  play(() => {
    (admin, cy) = (signed_in("admin"), joined("cy"))
    id = opened(admin, the_row())
    tab = drawing_tab(cy, id, [[0, 1, 2]])
    correct_now(admin, id, 0, 11)
    expect becomes_true(5s, () => tab.texts(css(".tile"))[0] == "District 1 31 people 1 too many")
    expect members(tab) == ["A", "B", "C"]
  })
}

test "of two commissioners with the form open, the second is told of the first's figure"
    with test_tabs {
  play(() => {
    (admin, (cy, _)) = (signed_in("admin"), invited("cy", :commissioner))
    (id, name) = (opened(admin, the_row()), each("A", "B"))
    (first, second) =
      (admin.open_tab("/exercises/{id}/setup"), cy.open_tab("/exercises/{id}/setup"))
    second.click("Correct population of {name}")
    second.type("Population", "14")
    second.set_network(each(:ok, :offline))
    correct_by_form(first, "A", "12")
    wait(3s)
    second.click("Save")
    second.set_network(:ok)
    wait(10s)
    if name == "B" {
      expect shown(second) == ["B: 10 corrected to 14", "A: 10 corrected to 12"]
      return
    }

    expect second.has_text(css("dialog form"), "Someone has corrected A to 12 since you opened")
    second.click("Save")
    expect populations(admin, id)[0] == 12 and shown(second) == ["A: 10 corrected to 12"]
    second.click("Cancel")
    correct_by_form(second, "A", "14")
    expect shown(second) == ["A: 12 corrected to 14", "A: 10 corrected to 12"]
  })
}

test "a corrected exercise is closed and reopened, and offers no correction in between"
    with test_tabs {
  play(() => {
    admin = signed_in("admin")
    id = opened(admin, the_row())
    office = admin.open_tab("/exercises/{id}/setup")
    if each(true, false) {
      correct_by_form(office, "A", "15")
    } else {
      correct_now(admin, id, 0, 15)
    }

    wait(5s)
    for label in ["Manage", "Close submissions", "Close it"] { office.click(label) }
    expect not office.is_visible("Correct population of A") and shown(office).size == 1
    for label in ["Manage", "Reopen"] { office.click(label) }
    correct_by_form(office, "A", "12")
    expect shown(office) == ["A: 15 corrected to 12", "A: 10 corrected to 15"]
  })
}

// ## A figure that leaves no valid plan

fn is_asking(office: BrowserTab) -> Bool { office.is_visible("Save anyway") }

test "a figure that leaves no valid plan is only saved after a warning" with test_tabs {
  play(() => {
    admin = signed_in("admin")
    id = opened(admin, the_row())
    office = admin.open_tab("/exercises/{id}/setup")
    correct_by_form(office, "B", "25")
    expect is_asking(office) and office.has_text(css("dialog"), "found no valid plan")
    if each(true, false) { office.click("Don't save") } else { office.press("escape") }
    expect populations(admin, id)[1] == 10 and saved_corrections(admin, id).is_empty()
    expect office.value("Population") == "25" and not is_asking(office)
    expect office.count(css(".field-error, .form-error")) == 0

    for label in ["Save", "Save anyway"] { office.click(label) }
    expect shown(office) == ["B: 10 corrected to 25"] and office.count(css("dialog")) == 0

    // The current figure changes nothing, so there's nothing to ask about.
    for (name, typed) in [("B", "25"), ("B", "10"), ("A", "15"), ("A", "31")] {
      correct_by_form(office, name, typed)
      expect not is_asking(office)
    }

    expect office.is_visible("A alone has more people than the largest district may.")
    expect saved_corrections(admin, id) == [(1, 10, 25), (1, 25, 10), (0, 10, 15)]
  })
}

test "a refusal that comes up while the question is showing still applies" with test_tabs {
  play(() => {
    (admin, (cy, _), bo) = (signed_in("admin"), invited("cy", :commissioner), joined("bo"))
    id = opened(admin, the_row())
    office = admin.open_tab("/exercises/{id}/setup")
    correct_by_form(office, "B", "25")
    reason = each("Someone has corrected B to 12", "1 submitted proposal", "until it's reopened")
    match reason {
      "Someone has corrected B to 12" => correct_now(cy, id, 1, 12)
      "1 submitted proposal" => bo.send(Server.proposals.submit(id, in_threes))
      else => cy.send(Server.exercises.close(id))
    }

    corrections = saved_corrections(admin, id)
    wait(each(0s, 5s))
    office.click("Save anyway")
    expect office.has_text(css("dialog form"), reason)
      and saved_corrections(admin, id) == corrections

    office.click("Save")
    expect not is_asking(office) and saved_corrections(admin, id) == corrections
  })
}

test "keys that are pressed before the question comes don't change the figure it's about"
    with test_tabs {
  play(() => {
    admin = signed_in("admin")
    id = opened(admin, the_row())
    office = admin.open_tab("/exercises/{id}/setup")
    office.click("Correct population of B")
    office.type("Population", "25")
    office.set_network(:late_reply(1s))
    for key in ["enter", "backspace", "6", "enter"] { office.press(key) }
    wait(5s)
    expect is_asking(office) and saved_corrections(admin, id).is_empty()
    office.click("Save anyway")
    expect saved_corrections(admin, id) == [(1, 10, 25)]
  })
}

test "a proposal that's in the way refuses a figure with no question" with test_tabs {
  play(() => {
    (admin, (bo, bo_id)) = (signed_in("admin"), invited("bo"))
    id = opened(admin, the_row())
    bo.send(Server.proposals.submit(id, in_threes))
    admin.send(Server.people.set_disabled(bo_id, each(false, true)))
    office = admin.open_tab("/exercises/{id}/setup")
    correct_by_form(office, "B", "25")
    expect office.has_text(css(".field-error"), "1 submitted proposal") and not is_asking(office)
    expect saved_corrections(admin, id).is_empty()
  })
}

test "nothing is asked if a proposal still fits, though the search would miss it" {
  play(() => {
    // All the others border both 0 and 1, and only one way to share them out fills both districts.
    var town = grid_town(24, 1, Limits { smallest: 100_000_000, largest: 100_000_001 })
    for edit hub in town.neighborhoods[..2] { hub.population = 100_000_000 }
    for place in 2..24 {
      town.neighborhoods[place].borders = [0, 1]
      town.neighborhoods[place].population = 1 << place
      town.neighborhoods[place % 2].population -= 1 << place
    }

    (admin, bo) = (signed_in("admin"), joined("bo"))
    id = opened(admin, town)
    correcting = Server.corrections.correct(id, 2, Seen.of(0), 5)
    expect admin.send(correcting) fails e and e.code == no_plan_found
    bo.send(Server.proposals.submit(id, Plan {
      districts: List.filled_by(2, hub => List.filled_by(12, i => hub + 2 * i)),
    }))

    admin.send(correcting)
    expect saved_corrections(admin, id) == [(2, 4, 5)]
  })
}

// Whether a row with these populations can be cut into districts of 20 to 30.
fn can_be_divided(row: [Int]) -> Bool {
  for end in 1..=row.size {
    if 20 <= row[..end].sum() <= 30 and can_be_divided(row[end..]) { return true }
  }

  row.is_empty()
}

type PlaceInRow = Int where 0 <= it < 6
type Figure = Int where 0 <= it <= 31
data Attempt { place: PlaceInRow, figure: Figure, accepts: Bool }
type Attempts = List<Attempt> where it.size <= 4

test "a commissioner is asked just when a figure would be saved, and leave no valid plan" (
  attempts: Attempts,
) with test_tabs {
  set_time_limit(2m)
  play(() => {
    admin = signed_in("admin")
    id = opened(admin, the_row())
    office = admin.open_tab("/exercises/{id}/setup")
    var expected = List.filled(6, 10)
    for attempt in attempts {
      var row = copy expected
      row[attempt.place] = attempt.figure
      is_refused = attempt.figure > 30 or row.sum() < 20 or 30 < row.sum() < 40
      is_dead_end = not is_refused and row != expected and not can_be_divided(row)
      correct_by_form(office, the_row().name(attempt.place), "{attempt.figure}")
      expect is_asking(office) == is_dead_end
      if is_dead_end {
        office.click(if attempt.accepts { "Save anyway" } else { "Don't save" })
      }

      if is_refused or (is_dead_end and not attempt.accepts) {
        office.click("Cancel")
      } else {
        expected = row
      }

      expect populations(admin, id) == expected
    }
  })
}
