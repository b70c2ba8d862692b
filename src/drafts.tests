import random
import test_tabs { BrowserTab, css }
import server/scenarios { becomes_true, kill, start, wait }
import ../share/plan { by_columns }
import ../share/town { the_row }
import ./account { joined, signed_in }
import ./call_helpers { entered, opened, save_draft }
import ./main { play }
import ./proposals
import ./screen_helpers {
  add_each, anns_tab, drawing_tab, exercise_id, members, question, saved_draft, tab_on_the_spit,
}

test "each person has their own draft of each exercise, which outlasts a restart" with scenarios {
  play(() => {
    (admin, ann, bo) = (signed_in("admin"), joined("ann"), joined("bo"))
    (id, other_id) = (opened(admin), opened(admin))
    save_draft(ann, id, by_columns)
    save_draft(bo, id, Plan { districts: [[5]] })
    kill()
    start([])
    expect ann.send(Server.drafts.mine(id)).plan == by_columns
    expect bo.send(Server.drafts.mine(id)).plan == Plan { districts: [[5]] }
    expect ann.send(Server.drafts.mine(other_id)).plan == Plan {}
    expect admin.send(Server.drafts.mine(id)).plan == Plan {}
  })
}

test "a draft is refused if it's behind, doesn't fit, or is of a map that may still change"
    with scenarios {
  play(() => {
    (admin, ann) = (signed_in("admin"), joined("ann"))
    id = opened(admin)
    save_draft(ann, id, by_columns)
    behind = Server.drafts.save(id, Seen.of(Plan {}), Plan { districts: [[5]] })
    expect ann.send(behind) fails e and e.message.contains("another window")
    expect save_draft(ann, id, Plan { districts: [[6]] }) fails e
      and e.message == validity.malformed
    expect save_draft(admin, entered(admin), by_columns) fails e
      and e.message.contains("hasn't been opened")
    expect ann.send(Server.drafts.mine(id)).plan == by_columns
  })
}

// ## Through the page

test "a resident adds bordering neighborhoods, and sees the running populations"
    with scenarios, test_tabs {
  play(() => {
    tab = anns_tab()
    expect tab.count(css(".choices li")) == 6
    tab.click("Add Dale")
    expect tab.texts(css(".choices li")) == ["Ash +10 → 55", "Elm Goes over the limit +40 → 85"]
    expect tab.texts(css(".district .badge")) == ["Needs 5 more"]
    expect not tab.is_visible("Go on to District 2")
    tab.click("Add Ash")
    expect tab.texts(css(".total")) == ["55"]
    tab.click("Go on to District 2")
    add_each(tab, ["Elm", "Fern"])
    expect tab.texts(css(".tile")) == [
      "District 1 55 people Within limits",
      "District 2 75 people 5 too many",
      "Still to place 50 people 2 neighborhoods",
    ]
    expect tab.texts(css(".map .note"))
      == ["D1 · 10", "+ 20", "+ 30", "D1 · 45", "D2 · 40", "D2 · 35"]
  })
}

test "she goes back to a district, and moves a neighborhood into it" with scenarios, test_tabs {
  play(() => {
    tab = anns_tab()
    add_each(tab, ["Ash", "Dale"])
    tab.click("Go on to District 2")
    add_each(tab, ["Birch", "Cedar"])
    tab.click(css(".tile:first-child"))
    expect tab.texts(css(".choices li"))
      == ["Elm Goes over the limit +40 → 95", "Birch From District 2 Goes over the limit +20 → 75"]

    // The gauge runs to a fifth past the largest limit, which is 84.
    expect tab.count(css(".filled[style*='65%'] + .band[style*='60%'][style*='17%']")) == 1
    tab.click("Add Birch")
    expect tab.texts(css(".tile .badge")) == ["5 too many", "Needs 20 more"]
    colors =
      ["Ash", "Birch", "Cedar"].map(name => tab.attribute(css("[data-name={name}]"), "style"))
    expect colors[0] == colors[1] and colors[1] != colors[2]
  })
}

test "every kind of step can be undone, even after a reload" with scenarios, test_tabs {
  play(() => {
    tab = anns_tab()
    expect tab.is_disabled("Undo")
    add_each(tab, ["Ash", "Birch", "Cedar"])
    tab.click("Remove Birch")
    expect tab.texts(css(".district .badge")) == ["Not in one piece"]
    tab.click("Start over")
    tab.click("Discard my draft")
    tab.click("Undo")
    expect members(tab) == ["Ash", "Cedar"]
    tab.press("ctrl+z")
    tab.reload()
    expect members(tab) == ["Ash", "Birch", "Cedar"]
    tab.click("Undo")
    expect members(tab) == ["Ash", "Birch"]
    tab.click("Redo")
    expect members(tab) == ["Ash", "Birch", "Cedar"]
  })
}

test "the map adds and removes too, but only across a border" with scenarios, test_tabs {
  play(() => {
    tab = anns_tab()
    tab.click(css("[data-name=Ash]"))
    tab.click(css("[data-name=Fern]"))
    expect tab.is_visible("Fern doesn't border District 1.")
    tab.click(css("[data-name=Dale]"))
    tab.click(css("[data-name=Ash]"))
    expect members(tab) == ["Dale"]
  })
}

test "a click on another district takes it in hand, which isn't a step" with scenarios, test_tabs {
  play(() => {
    tab = anns_tab(the_row())
    for label in ["Add A", "Add B", "Go on to District 2", "Add C"] { tab.click(label) }
    tab.click(css("[data-name=A]"))
    expect in_hand(tab) == "District 1" and members(tab) == ["A", "B"]
    tab.press("ctrl+z")
    expect in_hand(tab) == "District 2" and saved_draft(tab).districts == [[0, 1]]
    tab.press("ctrl+shift+z")
    expect saved_draft(tab).districts == [[0, 1], [2]]
  })
}

fn in_hand(tab: BrowserTab) -> Text { tab.texts(css(".district h2"))[0] }

test "steps show at once on a bad network, and are all saved" with scenarios, test_tabs {
  play(() => {
    tab = anns_tab()
    tab.set_network(each(:lost_request(1), :lost_reply(1), :late_request(3s)))
    add_each(tab, ["Ash", "Birch", "Cedar"])
    tab.click("Undo")
    expect members(tab) == ["Ash", "Birch"]
    tab.set_network(:ok)
    wait(30s)
    expect not tab.is_disabled("Redo")
    tab.reload()
    expect members(tab) == ["Ash", "Birch"]
  })
}

test "a step that can't be saved is taken back, and she's told" with scenarios, test_tabs {
  play(() => {
    tab = anns_tab()
    tab.click("Add Ash")
    tab.set_network(:offline)
    tab.click("Add Birch")
    wait(1m)
    expect members(tab) == ["Ash"] and tab.has_text(css("body"), "The server can't be reached")
  })
}

test "she can still undo starting over, after an outage has failed her first try"
    with scenarios, test_tabs {
  play(() => {
    tab = anns_tab()
    add_each(tab, ["Ash", "Birch", "Cedar"])
    tab.click("Start over")
    tab.click("Discard my draft")
    click_in_an_outage(tab, ["Undo"])
    expect members(tab).is_empty()
    tab.click("Undo")
    tab.reload()
    expect members(tab) == ["Ash", "Birch", "Cedar"]
  })
}

test "whichever steps can't be saved, Undo and Redo are left as they were"
    with scenarios, test_tabs {
  play(() => {
    tab = anns_tab()
    for label in [
      "Add Fern", "Start over", "Discard my draft", "Add Ash", "Add Birch", "Add Cedar", "Undo",
    ] {
      tab.click(label)
    }

    before = undo_trail(tab)
    expect before == (4, ["", "Fern", "", "Ash", "Ash Birch", "Ash Birch Cedar"])
    steps: List<Str> = each(
      ["Add Dale"],
      ["Remove Ash"],
      ["Start over", "Discard my draft", "Add Elm"],
      ["Redo"],
      ["Undo", "Undo", "Undo"],
      ["Add Dale", "Undo", "Add Elm"],
    )

    click_in_an_outage(tab, steps)
    expect undo_trail(tab) == before
  })
}

// How many steps can be undone, and each district that Undo and Redo lead through.
fn undo_trail(tab: BrowserTab) -> (Int, List<Text>) {
  var undone = 0
  while not tab.is_disabled("Undo") {
    tab.click("Undo")
    undone += 1
  }

  var trail: List<Text> = [members(tab).join(" ")]
  while not tab.is_disabled("Redo") {
    tab.click("Redo")
    trail.push(members(tab).join(" "))
  }

  for _ in undone + 1..trail.size { tab.click("Undo") }
  (undone, trail)
}

fn click_in_an_outage(tab: BrowserTab, labels: [Str]) {
  tab.set_network(:offline)
  for label in labels { tab.click(label) }
  wait(1m)
  tab.set_network(:ok)
  wait(10s)
}

test "of two windows that take a step at once, the slower follows the faster"
    with scenarios, test_tabs {
  play(() => {
    laptop = anns_tab()
    phone = signed_in("ann").open_tab(laptop.address(), browser: "phone")
    phone.set_network(:late_request(1s))
    phone.click("Add Fern")
    laptop.click("Add Ash")
    expect becomes_true(10s, () => members(phone) == ["Ash"])
    expect phone.has_text(css("body"), "that step wasn't saved") and members(laptop) == ["Ash"]
  })
}

test "Undo forgets her steps once another window has changed the draft" with scenarios, test_tabs {
  play(() => {
    laptop = anns_tab()
    for label in ["Add Fern", "Start over", "Discard my draft", "Add Ash", "Add Birch"] {
      laptop.click(label)
    }

    signed_in("ann").open_tab(laptop.address(), browser: "phone").click("Remove Birch")
    wait(3s)
    expect undo_trail(laptop) == (1, ["", "Ash"])
  })
}

test "no run of clicks breaks the page, or makes a draft that the server refuses"
    with scenarios, test_tabs {
  set_time_limit(2m)
  play(() => {
    var dice = random.new(each(1, 2, 3))
    tab = anns_tab()
    for _ in 0..60 {
      nth = dice.below(3) + 1
      target = css(match dice.below(8) {
        0 => ".members button:nth-child({nth})"
        1 => ".tile:nth-child({nth})"
        2 => ".tile.unplaced"
        3 => "aside > .row > button:enabled:nth-child({nth})"
        else => ".choices li:nth-last-child({nth}) button"
      })

      if tab.count(target) == 1 { tab.click(target) }
      if tab.count(css(question)) == 1 { tab.click("Discard my draft") }
      expect not tab.has_text(css("body"), validity.malformed)
    }

    tiles = tab.texts(css(".tile"))
    tab.reload()
    expect tab.texts(css(".tile")) == tiles
  })
}

// ## Replacing a whole draft

// Ann has submitted `by_columns`, and then drawn this.
fn tab_after_submitting(districts: List<List<Size>>) -> BrowserTab {
  (id, ann) = (opened(signed_in("admin")), joined("ann"))
  ann.send(Server.proposals.submit(id, by_columns))
  drawing_tab(ann, id, districts)
}

test "Start over asks first, and is one step if she agrees" with scenarios, test_tabs {
  play(() => {
    tab = tab_on_the_spit("Southbank")
    drawn = saved_draft(tab).districts
    tab.click("Start over")
    expect saved_draft(tab).districts == drawn
    expect tab.has_text(css(question), "has 6 neighborhoods placed")
    tab.click("Keep my draft")
    tab.reload()
    expect saved_draft(tab).districts == drawn and tab.count(css(".land.colored")) == 6
    tab.click("Start over")
    tab.click("Discard my draft")
    expect saved_draft(tab).districts.is_empty()
    tab.click("Undo")
    expect saved_draft(tab).districts == drawn and tab.count(css(".land.colored")) == 6
  })
}

test "going back to her proposal asks first, unless her draft is empty" with scenarios, test_tabs {
  play(() => {
    tab = tab_after_submitting([[0, 1, 2], [3, 4]])
    tab.click("Go back to what I submitted")
    expect saved_draft(tab).districts == [[0, 1, 2], [3, 4]]
    expect tab.has_text(css(question), "has 5 neighborhoods placed")
    tab.click("Discard my draft")
    expect saved_draft(tab).districts == by_columns.districts
    tab.click("Undo")
    expect saved_draft(tab).districts == [[0, 1, 2], [3, 4]]

    for label in ["Start over", "Discard my draft", "Go back to what I submitted"] {
      tab.click(label)
    }

    expect tab.count(css(question)) == 0 and saved_draft(tab).districts == by_columns.districts
  })
}

test "declining leaves the draft, Undo and Redo as they were" with scenarios, test_tabs {
  play(() => {
    tab = tab_after_submitting([[0, 1, 2]])
    tab.click("Undo")
    for label in ["Start over", "Go back to what I submitted"] {
      tab.click(label)
      tab.click("Keep my draft")
      tab.click(label)
      tab.press("ctrl+z")
      tab.press("escape")
    }

    expect undo_trail(tab) == (2, ["", "Ash", "Ash Birch", "Ash Birch Cedar"])
  })
}

test "what another window does while she's asked is kept, whether or not this one has heard"
    with scenarios, test_tabs {
  play(() => {
    laptop = tab_after_submitting([[0, 3]])
    phone = signed_in("ann").open_tab(laptop.address(), browser: "phone")
    laptop.click(each("Start over", "Go back to what I submitted"))
    laptop.set_network(each(:ok, :offline))

    // A swap leaves the number in the question true.
    is_a_swap = each(false, true)
    phone.click("Add Birch")
    if is_a_swap { phone.click("Remove Dale") }
    wait(3s)
    laptop.click("Discard my draft")
    laptop.set_network(:ok)
    wait(10s)
    expect saved_draft(laptop).districts == if is_a_swap { [[0, 1]] } else { [[0, 3, 1]] }
    expect members(laptop) == members(phone)
    expect laptop.has_text(css("body"), "changed, perhaps in another window")
  })
}

test "a window that takes the draft to be empty can't replace one that isn't"
    with scenarios, test_tabs {
  play(() => {
    tab = tab_after_submitting([])
    tab.set_network(:offline)
    save_draft(signed_in("ann"), exercise_id(tab), Plan { districts: [[0, 1]] })
    tab.click("Go back to what I submitted")
    tab.set_network(:ok)
    wait(10s)
    expect saved_draft(tab).districts == [[0, 1]]
      and tab.has_text(css("body"), "that step wasn't saved")
  })
}

// Whether each district's neighborhoods are still placed together, apart from one at most.
fn keeps_her_work(before: [List<Size>], after: [List<Size>]) -> Bool {
  before.flatten().any(moved => before.all(district => {
    rest = district.filter(place => place != moved)
    rest.is_empty() or after.any(places => rest.all(place => places.has(place)))
  }))
}

// This finds the buttons by itself, so it covers one that's added later.
test "no button takes apart a draft unless she agrees" with scenarios, test_tabs {
  set_time_limit(2m)
  play(() => {
    drawn: List<List<Size>> = each([[0, 1, 2]], [[1, 4], [0], [3]], [[0, 1, 2], [3, 4, 5]])
    tab = tab_after_submitting(drawn)
    for label in tab.texts(css("main button:enabled")).filter(it => not it.is_empty()) {
      tab.click(css("main button", text: label))
      if tab.count(css(question)) == 1 {
        tab.press("escape")
        expect (label, saved_draft(tab).districts) == (label, drawn)
      }

      expect (label, keeps_her_work(drawn, saved_draft(tab).districts)) == (label, true)
      save_draft(signed_in("ann"), exercise_id(tab), Plan { districts: drawn })
      tab.reload()
    }
  })
}
