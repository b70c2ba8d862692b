import test_tabs { BrowserTab, css, open_tab }
import server/scenarios { becomes_true, wait }
import ../share/entries { Entry }
import ../share/town { six_blocks, the_row }
import ./account { join_by_form, joined, signed_in }
import ./call_helpers { entered, opened, saved_town, seen_town, set_deadline }
import ./main { play }
import ./screen_helpers { LimitsSteps, take_limits_steps }
import ./setup

test "a commissioner starts an exercise, which residents can't see yet" with scenarios, test_tabs {
  play(() => {
    tab = signed_in("admin").open_tab("/")
    tab.click("New exercise")
    tab.type("Title", "Council wards")
    tab.type("Smallest district", "1200")
    tab.type("Largest district", "900")
    tab.click("Create")
    expect tab.is_visible("The smallest district can't be larger than the largest.")
    tab.type("Largest district", "1500")
    tab.click("Create")
    tab.visit("/")
    expect tab.texts(css(".exercise h2")) == ["Council wards"]
    expect joined("ann").send(Server.exercises.list()).is_empty()
  })
}

test "a resident can't start an exercise" with scenarios, test_tabs {
  play(() => {
    tab = open_tab("/")
    join_by_form(tab, "ann")
    expect tab.is_visible("Nothing to draw yet") and not tab.is_visible("New exercise")
    creating = Server.exercises.create("Mine", Limits { smallest: 1, largest: 2 })
    expect signed_in("ann").send(creating) fails e and e.kind is :forbidden
  })
}

test "a map isn't opened if it can't be divided, or has changed unseen" with scenarios {
  play(() => {
    (admin, tight) = (signed_in("admin"), six_blocks(Limits { smallest: 61, largest: 89 }))
    id = entered(admin, tight)
    opening = Server.exercises.open(id, seen_town(admin, id))
    expect admin.send(opening) fails e and e.message.contains("too few for 3")
    _ = admin.send(Server.setup.set_limits(id, Edit.of(tight.limits, six_blocks().limits)))
    expect admin.send(opening) fails e and e.code == "changed_elsewhere"
    expect admin.send(Server.exercises.close(id)) fails e
      and e.message.contains("hasn't been opened")
  })
}

test "an opened map can't be changed or deleted, but its copy can" with scenarios {
  play(() => {
    (admin, oak) = (signed_in("admin"), Entry { name: "Oak", population: 5 })
    id = opened(admin)
    expect admin.send(Server.setup.add(id, oak)) fails e and e.message.contains("stay as it is")
    expect admin.send(Server.exercises.delete(id, seen_town(admin, id))) fails e
      and e.message.contains("stay as it is")

    second = admin.send(Server.exercises.duplicate(id))
    admin.send(Server.setup.add(second, oak))
    expect admin.send(Server.exercises.list()).map(it => it.exercise.town.size()) == [7, 6]
    expect joined("ann").send(Server.exercises.list()).map(it => it.exercise.id) == [id]
    admin.send(Server.exercises.delete(second, seen_town(admin, second)))
    expect admin.send(Server.exercises.list()).size == 1
  })
}

test "an exercise closes at its deadline, until that's moved" with scenarios {
  play(() => {
    admin = signed_in("admin")
    id = opened(admin)
    expect set_deadline(admin, id, Clock.now() - 1m) fails e and e.message.contains("still to come")
    set_deadline(admin, id, Clock.now() + 1h)
    wait(1h)
    expect admin.send(Server.exercises.get(id)).stage == :closed
    expect admin.send(Server.exercises.open(id, seen_town(admin, id))) fails e
      and e.message.contains("has passed")
    set_deadline(admin, id, none)
    expect admin.send(Server.exercises.get(id)).stage == :open
  })
}

test "the sample is ready to open, and residents then see its map" with scenarios, test_tabs {
  play(() => {
    admin = signed_in("admin")
    id = admin.send(Server.exercises.add_sample())
    admin.send(Server.exercises.open(id, seen_town(admin, id)))
    tab = joined("ann").open_tab("/")
    expect tab.texts(css(".exercise p"))
      == ["24 neighborhoods · 92,670 people · 16,000 to 21,000 in a district"]
    expect tab.count(css(".land")) == 24 and tab.texts(css(".badge")) == ["Open"]
  })
}

test "a resident's screen follows an exercise as it's opened, described and closed"
    with scenarios, test_tabs {
  play(() => {
    admin = signed_in("admin")
    (office, home) =
      (admin.open_tab("/exercises/{entered(admin)}/setup"), joined("ann").open_tab("/"))
    office.click("Open to residents")
    office.click("Open it")
    expect becomes_true(5s, () => home.texts(css(".badge")) == ["Open"])

    office.click("Manage")
    office.click("Edit title, guidance and deadline")
    office.type("Deadline (optional)", "2027-02-01T17:00")
    office.click("Save")
    expect office.is_visible("Choose a time that's still to come.")
    office.type("Deadline (optional)", "2027-04-01T17:00")
    office.click("Save")
    expect becomes_true(5s, () => home.has_text(css(".badge"), "Open until Apr 1, 2027"))

    office.click("Manage")
    office.click("Close submissions")
    office.click("Close it")
    expect becomes_true(5s, () => home.texts(css(".badge")) == ["Closed"])
    office.click("Manage")
    office.click("Reopen")
    expect becomes_true(5s, () => home.has_text(css(".badge"), "Open until"))
  })
}

test "a commissioner copies an exercise, and deletes the copy" with scenarios, test_tabs {
  play(() => {
    admin = signed_in("admin")
    tab = admin.open_tab("/exercises/{opened(admin)}/setup")
    expect not tab.is_visible("Edit Ash")
    tab.click("Manage")
    tab.click("Make a copy")
    expect tab.texts(css("h1")) == ["Wards (copy)"] and tab.is_visible("Edit Ash")
    tab.click("Manage")
    tab.click("Delete")
    tab.click("Delete it")
    expect tab.texts(css(".exercise h2")) == ["Wards"]
  })
}

const save_first =
  "Save the limits first. What you typed under “People in a district” isn't saved yet."

test "an exercise isn't opened until the limits in its form are saved, or typed back"
    with scenarios, test_tabs {
  play(() => {
    admin = signed_in("admin")
    id = entered(admin, the_row())
    tab = admin.open_tab("/exercises/{id}/setup")
    tab.type("Largest", "40")
    tab.click("Open to residents")
    expect not tab.is_visible("Open it") and tab.is_visible(save_first)
    expect admin.send(Server.exercises.get(id)).stage == :setup and tab.value("Largest") == "40"

    largest = each(40, 30)
    if largest == 40 { tab.click("Save limits") } else { tab.type("Largest", "30") }
    tab.click("Open to residents")
    expect tab.has_text(css("dialog"), "20 to {largest} people")
    tab.click("Open it")
    exercise = admin.send(Server.exercises.get(id))
    expect exercise.stage == :open and exercise.town.limits == Limits { smallest: 20, largest }
  })
}

test "limits that would make a town ready have to be saved too" with scenarios, test_tabs {
  play(() => {
    admin = signed_in("admin")
    tab = admin.open_tab("/exercises/{entered(admin, the_row(smallest: 25, largest: 29))}/setup")
    expect tab.is_disabled("Open to residents")
    tab.type("Largest", "30")
    tab.click("Open to residents")
    expect tab.is_visible(save_first) and not tab.is_visible("Open it")
    tab.click("Save limits")
    tab.click("Open to residents")
    expect not tab.is_visible(save_first)
  })
}

test "an exercise isn't opened if its limits change while the question is showing"
    with scenarios, test_tabs {
  play(() => {
    (admin, town) = (signed_in("admin"), the_row())
    id = entered(admin, town)
    tab = admin.open_tab("/exercises/{id}/setup")
    tab.click("Open to residents")
    _ = admin.send(Server.setup.set_limits(id, Edit.of(town.limits, Limits {
      ..town.limits,
      largest: 40,
    })))

    wait(each(0s, 5s))
    tab.click("Open it")
    expect admin.send(Server.exercises.get(id)).stage == :setup
  })
}

test "an exercise only opens with the limits that its form and its question show" (
  steps: LimitsSteps,
) with scenarios, test_tabs {
  set_time_limit(2m)
  play(() => {
    admin = signed_in("admin")
    id = entered(admin, the_row())
    tab = admin.open_tab("/exercises/{id}/setup")
    take_limits_steps(admin, id, tab, steps)
    (shown, saved) = (limits_shown(tab), saved_town(admin, id).limits)
    tab.click("Open to residents")
    if shown != "{saved.smallest} to {saved.largest}" {
      expect tab.is_visible(save_first) and not tab.is_visible("Open it")
      expect limits_shown(tab) == shown
      return
    }

    expect tab.has_text(css("dialog"), "{shown} people")
    tab.click("Open it")
    expect saved_town(admin, id).limits == saved
  })
}

fn limits_shown(tab: BrowserTab) -> Text { "{tab.value("Smallest")} to {tab.value("Largest")}" }
