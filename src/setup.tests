import tasks
import test_tabs { BrowserTab, css, role }
import server/scenarios { TestClient, wait }
import ../share/town { grid_town, six_blocks, the_row }
import ./account { joined, signed_in }
import ./call_helpers { entered, saved_town }
import ./exercises
import ./main { play }
import ./people { invited }

test "an exercise that's being set up is hidden from residents, who can't change it"
    with scenarios {
  play(() => {
    (id, ann) = (entered(signed_in("admin")), joined("ann"))
    expect ann.send(Server.exercises.get(id)) fails e and e.kind is :not_found
    adding = Server.setup.add(id, Entry { name: "Oak", population: 5 })
    expect ann.send(adding) fails e and e.kind is :forbidden
  })
}

test "of two commissioners who add the same neighborhood at once, one succeeds" with scenarios {
  play(() => {
    both = [signed_in("admin"), invited("cy", :commissioner).0]
    id = entered(both[0])
    adding = Server.setup.add(id, Entry { name: "Oak", population: 5, borders: ["Ash"] })
    replies = tasks.map_index(2, i => both[i].post_call(adding))
    expect replies.count(reply => reply.contains("already a neighborhood called Oak")) == 1
    expect saved_town(both[1], id).size() == 7
  })
}

test "a screen that's behind removes the neighborhood that it showed, or nothing" with scenarios {
  play(() => {
    admin = signed_in("admin")
    id = entered(admin)
    removals =
      six_blocks().places().map(it => Server.setup.remove(id, Seen.of(Entry(six_blocks(), it))))
    admin.send(removals[0])
    expect admin.send(removals[0]) fails e and e.message == "Someone has renamed or removed Ash."
    expect admin.send(removals[1]) fails e and e.code == "changed_elsewhere"
    admin.send(removals[2])
    left = saved_town(admin, id).neighborhoods.map(it => "{it.name}")
    expect left == ["Birch", "Dale", "Elm", "Fern"]
  })
}

test "a neighborhood that's moved by hand stays there, until the map is arranged again"
    with scenarios {
  play(() => {
    (admin, corner) = (signed_in("admin"), Spot { x: 40, y: 40 })
    id = entered(admin)
    admin.send(Server.setup.move(id, "Ash", corner))
    admin.send(Server.setup.add(id, Entry { name: "Oak", population: 5 }))
    expect saved_town(admin, id).neighborhoods[0].spot == corner
    admin.send(Server.setup.arrange(id))
    expect saved_town(admin, id).neighborhoods[0].spot != corner
  })
}

test "pasted rows are added together, or not at all" with scenarios {
  play(() => {
    admin = signed_in("admin")
    id = entered(admin)
    expect admin.send(Server.setup.paste(id, "Oak, 5, Pine\nPine, 6, Yew")) fails e
      and e.message == "Pine can't border Yew, which isn't on the map."
    _ = admin.send(Server.setup.paste(id, "Oak, 5, Pine\nPine, 6, Ash"))
    town = saved_town(admin, id)
    expect town.size() == 8 and Entry(town, 7).borders == ["Ash", "Oak"]
  })
}

test "rows that are pasted onto a map that was arranged by hand each get a spot" with scenarios {
  set_time_limit(2m)
  play(() => {
    (admin, grid) = (signed_in("admin"), grid_town(22, 8))
    id = admin.send(Server.exercises.add_sample())
    rows = grid.places().map(it => "{grid.name(it)}, 10, {Entry(grid, it).borders.join(", ")}")
    _ = admin.send(Server.setup.paste(id, rows.join("\n")))
    town = saved_town(admin, id)
    expect Set.of(town.neighborhoods.map(it => it.spot)).size == 200
  })
}

// ## Through the page

test "a commissioner enters a town, and is told what stands in the way" with scenarios, test_tabs {
  play(() => {
    admin = signed_in("admin")
    id = admin.send(Server.exercises.create("Wards", Limits { smallest: 1000, largest: 1500 }))
    tab = admin.open_tab("/exercises/{id}/setup")
    expect tab.texts(css(".readiness p")) == ["Add at least two neighborhoods."]
    tab.click("Paste a list")
    tab.type("Rows", "Ash, 1200, Birch\nBirch, 400")
    tab.click("Add them")
    expect tab.texts(css(".readiness p"))
      == ["The map has 1,600 people, too many for 1 district and too few for 2."]

    tab.click("Add a neighborhood")
    tab.type("Name", "ash")
    tab.type("Population", "700")
    tab.type("Borders", "bir")
    tab.click(role(:option, "Birch"))
    tab.click("Add")
    expect tab.is_visible("There's already a neighborhood called Ash.")
    tab.type("Name", "Cedar")
    tab.click("Add")
    expect tab.is_visible("Added Cedar.") and tab.value("Name") == ""
    tab.click("Done")
    expect tab.texts(css("td.wrap")) == ["Birch", "Ash, Cedar", "Birch"]
    expect tab.texts(css("tbody tr > :nth-child(2)")) == ["1,200", "400", "700"]
    expect tab.texts(css(".map text")) == ["Ash 1,200", "Birch 400", "Cedar 700"]
    expect tab.is_visible("There are enough people for 2 districts.")
    expect tab.is_visible("There's at least one valid way to divide this map.")
    tab.type("Smallest", "1150")
    tab.click("Save limits")
    expect tab.has_text(css(".readiness"), "found no valid way")
    wait(1s)
    tab.type("Smallest", "700")
    tab.click("Save limits")
    expect tab.is_visible("There are enough people for 2 to 3 districts.")
  })
}

test "only the first four obstacles are spelled out" with scenarios, test_tabs {
  play(() => {
    admin = signed_in("admin")
    tab = admin.open_tab("/exercises/{entered(admin, the_row(smallest: 5, largest: 9))}/setup")
    spelled_out =
      ["A", "B", "C", "D"].map(it => "{it} alone has more people than the largest district may.")
    expect tab.texts(css(".readiness h2")) == ["Before it can open"]
    expect tab.texts(css(".readiness p")) == spelled_out + ["And 2 more."]
    expect tab.is_disabled("Open to residents")
  })
}

test "a commissioner renames one neighborhood and removes another" with scenarios, test_tabs {
  play(() => {
    admin = signed_in("admin")
    tab = admin.open_tab("/exercises/{entered(admin)}/setup")
    tab.click("Edit Ash")
    tab.type("Name", "Alder")
    tab.type("Population", "12")
    tab.click("Save")
    tab.click("Edit Birch")
    tab.click("Remove")
    tab.click("Remove it")
    expect tab.is_visible("5 neighborhoods · 162 people · 50 to 70 in a district")
    expect tab.texts(css("td.wrap")) == ["Dale", "Fern", "Alder, Elm", "Dale, Fern", "Cedar, Elm"]
  })
}

test "dragging a neighborhood moves it, and clicking one edits it" with scenarios, test_tabs {
  play(() => {
    admin = signed_in("admin")
    id = entered(admin)
    before = saved_town(admin, id).neighborhoods
    tab = admin.open_tab("/exercises/{id}/setup")
    tab.click(css("[data-name=Elm]"))
    expect tab.value("Population") == "40"
    tab.click("Cancel")

    tab.drag(css("[data-name=Ash]"), css("h1"))
    after = saved_town(admin, id).neighborhoods
    expect after[0].spot.y == 30 and after[1..] == before[1..]
  })
}

test "a neighborhood can be moved with the keyboard too" with scenarios, test_tabs {
  play(() => {
    admin = signed_in("admin")
    id = entered(admin)
    var expected = copy saved_town(admin, id)
    (direction, across, down) =
      each(("left", -40, 0), ("right", 40, 0), ("up", 0, -40), ("down", 0, 40))
    was = expected.neighborhoods[4].spot
    expected.neighborhoods[4].spot = Spot { x: was.x + across, y: was.y + down }

    tab = admin.open_tab("/exercises/{id}/setup")
    tab.type("Neighborhood to move", "Elm")
    tab.set_network(:late_request(1s))
    for _ in 0..2 { tab.press_in("Move {direction}", "enter") }
    wait(5s)
    expect saved_town(admin, id) == expected
  })
}

// ## A row that's taken for a heading

fn paste_by_form(tab: BrowserTab, rows: Str) {
  tab.click("Paste a list")
  tab.type("Rows", rows)
  tab.click("Add them")
}

fn notices(tab: BrowserTab) -> List<Text> { tab.texts(css(".left-out p")) }

fn names_on_map(commissioner: TestClient, id: Str) -> List<Text> {
  saved_town(commissioner, id).neighborhoods.map(it => "{it.name}")
}

fn empty_exercise(commissioner: TestClient) -> Text {
  commissioner.send(Server.exercises.create("Wards", Limits { smallest: 20, largest: 30 }))
}

test "a row that's left out as a heading is quoted, until the next paste"
    with scenarios, test_tabs {
  play(() => {
    admin = signed_in("admin")
    id = empty_exercise(admin)
    tab = admin.open_tab("/exercises/{id}/setup")
    paste_by_form(tab, "Ash,10 (population est.),Birch\nBirch,20\nCedar,20,Birch")
    wait(1m)
    expect notices(tab) == [
      "The first row was left out as a heading. It begins with “Ash” and “10 (population est.)”.",
    ]

    paste_by_form(tab, "Name,2020 Population,Borders\nDale,20")
    expect notices(tab)
      == ["The first row was left out as a heading. It begins with “Name” and “2020 Population”."]

    paste_by_form(tab, "Elm,20")
    expect notices(tab).is_empty()
    expect names_on_map(admin, id) == ["Birch", "Cedar", "Dale", "Elm"]
  })
}

test "the notice stays until it's dismissed, or the screen is left" with scenarios, test_tabs {
  play(() => {
    admin = signed_in("admin")
    tab = admin.open_tab("/exercises/{empty_exercise(admin)}/setup")
    paste_by_form(tab, "Name, Population\nAsh, 20\nBirch, 20")
    paste_by_form(tab, "Cedar, many")
    for label in ["Cancel", "Edit Ash", "Save", "Open to residents", "Open it"] { tab.click(label) }
    expect notices(tab).size == 1
    if each(true, false) {
      tab.click("Dismiss")
    } else {
      for label in ["Exercises", "Wards", "Neighborhoods"] { tab.click(label) }
    }

    expect notices(tab).is_empty() and tab.is_visible("This map is fixed")
  })
}

test "the notice comes even if the reply is lost or late" with scenarios, test_tabs {
  play(() => {
    admin = signed_in("admin")
    id = empty_exercise(admin)
    tab = admin.open_tab("/exercises/{id}/setup")
    tab.set_network(each(:lost_reply(1), :late_request(5s)))
    paste_by_form(tab, "Name, Population\nAsh, 20")
    wait(30s)
    expect notices(tab).size == 1 and names_on_map(admin, id) == ["Ash"]
  })
}

table SecondCell | text: Str {
  figure         | "20"
  estimate       | "20 (population est.)"
  heading        | "2020 POPULATION"
  word           | "People"
}

// A row that's none is blank.
type PastedRows = List<SecondCell?> where 1 <= it.size <= 4

test "each pasted row is added or quoted, unless the paste is refused" (
  rows: PastedRows,
  has_tabs: Bool,
) with scenarios, test_tabs {
  set_time_limit(2m)
  play(() => {
    admin = signed_in("admin")
    (id, separator) = (empty_exercise(admin), if has_tabs { "\t" } else { ", " })
    lines = List.filled_by(rows.size, i => {
      if rows[i] is some(cell) { "Row {i}{separator}{cell.text}" } else { separator }
    })

    tab = admin.open_tab("/exercises/{id}/setup")
    paste_by_form(tab, lines.join("\n"))
    added = names_on_map(admin, id)
    if added.is_empty() {
      expect tab.count(css("dialog .form-error")) == 1 and notices(tab).is_empty()
      return
    }

    for i, row in rows {
      cell = row else continue
      expect added.has("Row {i}")
        != notices(tab).any(it => it.contains("“Row {i}” and “{cell.text}”"))
    }

    expect added.size + notices(tab).size == rows.count(it => it is not none)
  })
}
