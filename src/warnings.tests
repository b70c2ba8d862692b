// The warnings on the drawing screen. The tests of finding them are in site/src/pockets.tests.
import test_tabs { BrowserTab, css }
import server/scenarios
import ../share/plan { Plan }
import ../share/town { row_town, street }
import ./main { play }
import ./sample_town { alder_bay }
import ./screen_helpers { add_each, anns_tab, members, saved_draft, tab_on_the_spit }

with scenarios, test_tabs

test "she's warned before and after stranding a pocket, until she undoes it" {
  play(() => {
    tab = anns_tab()
    add_each(tab, ["Ash", "Birch"])
    expect tab.texts(css(".choices li"))
      == ["Cedar +30 → 60", "Dale Goes over the limit +45 → 75", "Elm Cuts off Dale +40 → 70"]
    tab.click("Add Elm")
    expect tab.texts(css(".pocket p")) == ["Dale: 45 people, too few for a district."]
    expect tab.is_visible("Stranded pocket")
      and tab.is_visible("Undo, or change a district beside it.")
    expect tab.attribute(css(".land.stranded"), "data-name") == "Dale"
    tab.click("Undo")
    expect tab.count(css(".pocket, .stranded")) == 0
  })
}

test "a choice that cuts off more than two neighborhoods says how many" {
  play(() => {
    tab = anns_tab(row_town([10; 10], 40, 50))
    tab.click("Add E")
    expect tab.count(css(".pocket")) == 0
    expect tab.texts(css(".choices li")) == ["D Cuts off 3 neighborhoods +10 → 20", "F +10 → 20"]
    tab.click("Add D")
    expect tab.texts(css(".pocket strong")) == ["Stranded pocket"]
    expect tab.texts(css(".pocket p")) == ["A, B and C: 30 people, too few for a district."]
    expect tab.texts(css(".pocket button")) == ["Take it into District 1"]
    expect tab.count(css(".land.stranded")) == 3
  })
}

test "a district that has room can take in a pocket, even one that she has left" {
  play(() => {
    tab = anns_tab(street())
    add_each(tab, ["Block 1", "Block 2", "Block 3"])
    tab.click("Go on to District 2")
    add_each(tab, ["Block 4", "Block 5", "Block 6"])
    expect tab.texts(css(".pocket strong")) == ["Stranded pocket", "What's left won't divide"]
    tab.click("Take it into District 1")
    expect members(tab) == ["Block 1", "Block 2", "Block 3", "Block 0"]
    expect tab.texts(css(".pocket p")) == [
      "Block 7, Block 8, Block 9 and 2 more: 50 people, too many for 1 district and too few for 2.",
    ]
  })
}

test "she's warned of a pocket that's no use by itself, or with the district in hand" {
  play(() => {
    tab = anns_tab(alder_bay())
    add_each(tab, ["College Park", "Northgate", "Orchards", "Highfield"])
    tab.click("Go on to District 2")
    add_each(tab, ["Quarry Hill", "Westwood", "Mill End", "Old Town"])
    tab.click("Go on to District 3")
    add_each(tab, ["Union Station", "Southbank"])
    expect tab.texts(css(".pocket p")) == [
      "Tannery, Foundry, Southbank and 9 more: 42,440 people, too many for 2 districts and too few for 3.",
    ]
  })
}

test "a pocket inside land that won't divide has a warning of its own" {
  play(() => {
    tab = anns_tab(street())
    add_each(tab, ["Block 5", "Block 6", "Block 7"])
    tab.click("Go on to District 2")
    tab.click("Add Block 1")
    expect tab.texts(css(".pocket p")) == [
      "Block 0: 10 people, too few for a district.",
      "Block 0, Block 1, Block 2 and 2 more: 50 people, too many for 1 district and too few for 2.",
    ]
  })
}

test "a corner that was left behind stays marked as she draws in it" {
  play(() => {
    tab = anns_tab(street(14))
    add_each(tab, ["Block 5", "Block 6", "Block 7"])
    tab.click("Go on to District 2")
    add_each(tab, ["Block 0", "Block 1"])
    expect tab.texts(css(".pocket strong")) == ["Stranded pocket"]
    expect tab.count(css(".land.stranded")) == 3
  })
}

fn expect_the_spit_is_stranded(tab: BrowserTab) {
  expect tab.texts(css(".pocket strong")) == ["Stranded pocket"]
  expect tab.texts(css(".pocket p")) == ["The Spit: 1,260 people, too few for a district."]
  expect tab.attribute(css(".land.stranded"), "data-name") == "The Spit"
  expect tab.texts(css(".stranded .note")) == ["D2 · 1,260"]
}

test "a pocket stays stranded when she starts a district on it" {
  play(() => {
    tab = tab_on_the_spit("Southbank")
    expect_the_spit_is_stranded(tab)
    expect tab.count(css(".pocket button")) == 0  // District 1 would have 21,950.
    tab.reload()
    expect_the_spit_is_stranded(tab)
    tab.click(css(".tile.unplaced"))
    tab.click("Add Quarry Hill")
    expect tab.texts(css(".district h2")) == ["District 3"]
    expect_the_spit_is_stranded(tab)
  })
}

test "a district that has room can take in a stranded district, in one step" {
  play(() => {
    tab = tab_on_the_spit("Garden Row")
    tab.click("Take it into District 1")
    expect tab.texts(css(".tile:not(.unplaced)")) == ["District 1 20,810 people Within limits"]
    expect tab.count(css(".pocket, .stranded")) == 0
    tab.click("Undo")
    expect tab.texts(css(".district h2")) == ["District 2"]
    expect_the_spit_is_stranded(tab)
  })
}

test "a district that has room can take in land that's partly drawn" {
  play(() => {
    tab = anns_tab(row_town([20, 20, 10, 50], 50, 100), [[2, 3], [0]])
    expect tab.texts(css(".pocket p")) == ["A and B: 40 people, too few for a district."]
    expect tab.attribute(css(".land.stranded"), "data-name") == "B"
    tab.click("Take it into District 1")
    expect tab.texts(css(".tile")) == ["District 1 100 people Within limits"]
    expect saved_draft(tab) == Plan { districts: [[2, 3, 0, 1]] }
  })
}
