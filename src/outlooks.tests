// The outlook on the drawing screen, and the help that comes with it.
import test_tabs { BrowserTab, css }
import server/scenarios { becomes_true, wait }
import ../share/limits { Limits }
import ../share/plan { Plan }
import ../share/town { Neighborhood, Town, grid_town, row_town, the_row }
import ./account { joined, signed_in }
import ./call_helpers { correct_now, save_draft }
import ./main { play }
import ./results
import ./sample_town { alder_bay }
import ./screen_helpers {
  add_each, anns_tab, exercise_id, filled_in, finish, members, outlook, question, saved_draft,
}

with scenarios, test_tabs

test "the outlook shows a dead end that gets no warning" {
  play(() => {
    tab = anns_tab(alder_bay())
    for name in ["Old Town", "Market Cross", "St. Brigid", "Union Station"] {
      expect outlook(tab) == "Can be finished"
      tab.click("Add {name}")
    }

    expect not tab.is_visible("Can be finished")
    expect outlook(tab) == "Can't be finished" and tab.count(css(".pocket")) == 0
    expect tab.texts(css(".tile"))[0] == "District 1 20,480 people Within limits"
  })
}

test "a draft with nothing free can't be finished by merging its districts" {
  play(() => {
    tab = anns_tab(row_town([20, 30, 10, 50], 50, 70), [[2, 3], [0], [1]])
    expect outlook(tab) == "Can't be finished" and tab.count(css(".pocket")) == 0
  })
}

// ## Finish it for me

test "finishing takes in a pocket that was warned of, and is one step" {
  play(() => {
    tab = anns_tab(alder_bay())
    add_each(tab, ["Salt Marsh", "Dockyards", "Little Lisbon", "Union Station", "Garden Row"])
    expect tab.has_text(css(".pocket"), "The Spit")
    finish(tab)
    expect tab.texts(css(".tile"))[0] == "District 1 20,810 people Within limits"
    expect members(tab)[4..] == ["Garden Row", "The Spit filled in"] and filled_in(tab) == 19
    expect outlook(tab) == "Can be finished" and not tab.is_visible("Finish it for me")
    tab.click("Undo")
    expect tab.has_text(css(".unplaced"), "19 neighborhoods") and filled_in(tab) == 0
    tab.click("Redo")
    expect filled_in(tab) == 19

    for label in ["Undo", "Remove Garden Row", "Add Southbank"] { tab.click(label) }
    expect outlook(tab) == "Can't be finished" and not tab.is_visible("Finish it for me")
  })
}

test "what's filled in outlasts a reload, and comes back with what she submitted" {
  play(() => {
    (tab, admin) = (anns_tab(alder_bay()), signed_in("admin"))
    add_each(tab, ["College Park", "Old Town", "Market Cross"])
    finish(tab)
    tab.reload()
    expect tab.texts(css(".tile > span:not(.badge)"))
      == ["17,440 people", "19,840 people", "17,310 people", "17,270 people", "20,810 people"]
    expect filled_in(tab) == 21
    expect admin.send(Server.results.summaries(exercise_id(tab))).is_empty()

    for label in ["Submit proposal", "Start over", "Discard my draft"] { tab.click(label) }
    expect filled_in(tab) == 0
    expect filled_in(admin.open_tab("/exercises/{exercise_id(tab)}/proposals")) == 21
    tab.click("Go back to what I submitted")
    expect filled_in(tab) == 21
  })
}

test "a district that's in pieces is joined up" {
  play(() => {
    tab = anns_tab(row_town([20, 30, 10, 50], 50, 70))
    for label in ["Add A", "Add B", "Add C", "Remove B"] { tab.click(label) }
    expect tab.texts(css(".district .badge")) == ["Not in one piece"]
    finish(tab)
    expect saved_draft(tab) == Plan { districts: [[0, 2, 1], [3]], filled_in: [1, 3] }
  })
}

test "she makes a neighborhood her own by moving it, or by keeping its whole district" {
  play(() => {
    tab = anns_tab(the_row(), [[2, 3]])
    finish(tab)
    expect not tab.is_visible("Keep as mine")
    tab.click("Add B")
    expect saved_draft(tab) == Plan { districts: [[2, 3, 1], [0], [4, 5]], filled_in: [0, 4, 5] }
    tab.click(css(".tile:last-child"))
    tab.click("Keep as mine")
    expect members(tab) == ["E", "F"] and saved_draft(tab).filled_in == [0]
    tab.click("Undo")
    expect members(tab) == ["E filled in", "F filled in"]
  })
}

test "the largest town is finished from one corner" {
  set_time_limit(3m)
  play(() => {
    var county = grid_town(20, 10, Limits { smallest: 19_000, largest: 21_000 })
    for edit block in county.neighborhoods { block.population = 1_000 }
    tab = anns_tab(county, [[1, 21, 20]])
    finish(tab)
    expect tab.texts(css(".tile .badge")) == List.filled(10, "Within limits")
    expect saved_draft(tab).district_of(0) == 0
  })
}

// ## Back to where it worked

fn ask_to_go_back(tab: BrowserTab) {
  expect outlook(tab) == "Can't be finished"
  tab.click("Back to where it worked")
  wait(1s)
}

// The fourth of her six steps was the dead end.
fn tab_at_a_dead_end() -> BrowserTab {
  tab = anns_tab(alder_bay())
  add_each(tab, ["Old Town", "Market Cross", "St. Brigid", "Union Station"])
  for label in ["Go on to District 2", "Add Quarry Hill", "Add Northgate"] { tab.click(label) }
  tab
}

test "going back asks first, and is like pressing Undo, even after a reload" {
  play(() => {
    tab = tab_at_a_dead_end()
    if each(false, true) { tab.reload() }
    drawn = saved_draft(tab)
    ask_to_go_back(tab)
    expect tab.texts(css(".outlook button")) == ["Looking back…"]
    tab.click("Keep my draft")
    expect saved_draft(tab) == drawn and tab.is_disabled("Redo")

    ask_to_go_back(tab)
    expect tab.has_text(css(question), "Go back 3 steps?")
    tab.click("Go back")
    expect outlook(tab) == "Can be finished" and not tab.is_visible("Back to where it worked")
    expect tab.texts(css(".total")) == ["15,550"] and saved_draft(tab).districts == [[8, 9, 10]]
    for _ in 0..3 { tab.click("Redo") }
    expect saved_draft(tab) == drawn and tab.is_disabled("Redo")
  })
}

test "going back stops at the latest draft that worked, though an earlier one didn't" {
  play(() => {
    tab = anns_tab(alder_bay())
    add_each(tab, ["Old Town", "Market Cross", "St. Brigid", "Union Station"])
    for label in ["Remove Union Station", "Add Union Station"] { tab.click(label) }
    ask_to_go_back(tab)
    expect tab.has_text(css(question), "Go back 1 step?")
  })
}

test "if no draft has ever worked, she's told, and nothing changes" {
  play(() => {
    tab = anns_tab(row_town([40, 40, 20], 50, 50), [[0]])
    ask_to_go_back(tab)
    expect tab.has_text(css("body"), "Undo doesn't reach a draft that's known to work")
    expect tab.count(css(question)) == 0 and saved_draft(tab).districts == [[0]]
    expect tab.is_disabled("Redo") and not tab.is_disabled("Undo")
  })
}

test "going back keeps another window's change, whether or not this one has heard" {
  play(() => {
    laptop = tab_at_a_dead_end()
    phone = signed_in("ann").open_tab(laptop.address(), browser: "phone")
    ask_to_go_back(laptop)
    laptop.set_network(each(:ok, :offline))
    phone.click("Add Westwood")
    changed = saved_draft(phone)
    wait(3s)
    laptop.click("Go back")
    laptop.set_network(:ok)
    wait(10s)
    expect saved_draft(laptop) == changed
    expect members(laptop) == ["Quarry Hill", "Northgate", "Westwood"]
    expect laptop.has_text(css("body"), "changed, perhaps in another window")
  })
}

test "the outlook follows another window, and a step that's taken back" {
  play(() => {
    laptop = anns_tab(alder_bay())
    add_each(laptop, ["Old Town", "Market Cross", "St. Brigid"])
    expect outlook(laptop) == "Can be finished"
    signed_in("ann").open_tab(laptop.address(), browser: "phone").click("Add Union Station")
    expect becomes_true(5s, () => members(laptop).size == 4)
    expect outlook(laptop) == "Can't be finished"

    laptop.set_network(:offline)
    laptop.click("Undo")
    expect outlook(laptop) == "Can be finished"
    wait(1m)
    expect outlook(laptop) == "Can't be finished"
  })
}

test "where the search gives up she's offered nothing, and going back passes over that" {
  set_time_limit(2m)
  play(() => {
    // Districts are dominoes, which can't cover a chessboard that lacks two opposite corners.
    var board = grid_town(12, 12, Limits { smallest: 20, largest: 20 })
    for corner in [0, 143] {
      board.neighborhoods.push(Neighborhood {
        name: "Pier {corner}",
        population: 10,
        borders: [corner],
      })
    }

    board.neighborhoods[145].borders.push(144)
    tab = anns_tab(board, [[0, 144]])
    expect outlook(tab) == "Not sure"
    expect not tab.is_visible("Finish it for me") and not tab.is_visible("Back to where it worked")
    tab.click("Add Block 1")
    ask_to_go_back(tab)
    expect tab.has_text(css(question), "Go back 2 steps?")
  })
}

// ## After a correction

// Corrects a population, and waits until her screen has heard.
fn correct(tab: BrowserTab, place: Size, population: Int) {
  listed = tab.count(css(".corrections li"))
  correct_now(signed_in("admin"), exercise_id(tab), place, population)
  expect becomes_true(5s, () => tab.count(css(".corrections li")) == listed + 1)
}

test "the outlook follows a correction, for this draft and for those that Undo brings back" {
  play(() => {
    tab = anns_tab(the_row())
    for name in ["A", "B", "C"] {
      tab.click("Add {name}")
      expect outlook(tab) == "Can be finished"
    }

    correct(tab, 0, 11)
    expect outlook(tab) == "Can't be finished"
    correct(tab, 0, 21)
    tab.click("Undo")
    expect outlook(tab) == "Can't be finished"
    correct(tab, 0, 20)
    expect outlook(tab) == "Can be finished"
  })
}

test "finishing and the warnings go by the corrected figures" {
  play(() => {
    tab = anns_tab(the_row(), [[2, 3]])
    expect outlook(tab) == "Can be finished" and tab.count(css(".pocket")) == 0
    correct(tab, 0, 5)
    expect tab.has_text(css(".pocket"), "A and B: 15 people, too few for a district.")
    correct(tab, 0, 25)
    finish(tab)
    expect saved_draft(tab)
      .is_like(Plan { districts: [[0], [1, 2, 3], [4, 5]], filled_in: [0, 1, 4, 5] })
  })
}

test "going back undoes nothing if a correction comes before she accepts" {
  play(() => {
    tab = anns_tab(the_row(), [[0, 1, 2, 3]])
    ask_to_go_back(tab)
    expect tab.has_text(css(question), "Go back 1 step?")
    correct(tab, 0, 11)
    tab.click("Go back")
    expect tab.has_text(css("body"), "A population was corrected, so nothing was undone.")
    expect members(tab) == ["A", "B", "C", "D"]
    ask_to_go_back(tab)
    expect tab.has_text(css(question), "Go back 2 steps?")
  })
}

test "if her draft changes too while she's asked, she's told of the correction" {
  play(() => {
    tab = anns_tab(the_row(), [[0, 1, 2, 3]])
    ask_to_go_back(tab)
    save_draft(signed_in("ann"), exercise_id(tab), Plan { districts: [[5]] })
    correct(tab, 0, 11)
    tab.click("Go back")
    expect tab.has_text(css("body"), "A population was corrected, so nothing was undone.")
    expect not tab.has_text(css("body"), "Your draft had changed") and members(tab) == ["F"]
  })
}

test "a correction doesn't stop her from starting over" {
  play(() => {
    tab = anns_tab(the_row(), [[0, 1]])
    tab.click("Start over")
    correct(tab, 0, 11)
    tab.click("Discard my draft")
    expect saved_draft(tab) == Plan {}
  })
}
