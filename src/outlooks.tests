// The outlook on the drawing screen, and the help that comes with it.
import test_tabs { BrowserTab, css }
import server/scenarios { becomes_true, wait }
import ../share/plan { Plan }
import ../share/town { Town, row_town }
import ./account { joined, signed_in }
import ./drafts { add_each, save_draft }
import ./exercises { opened, opened_sample }
import ./main { play }

with scenarios, test_tabs

// What the screen says within two seconds.
pub fn outlook(tab: BrowserTab) -> Text {
  expect becomes_true(2s, () => tab.count(css(".outlook strong")) == 1)
  tab.texts(css(".outlook strong"))[0]
}

fn tab_on_the_sample(names: [Str] = []) -> BrowserTab {
  tab = joined("ann").open_tab("/exercises/{opened_sample(signed_in("admin"))}/draw")
  add_each(tab, names)
  tab
}

fn tab_on(town: Town, districts: List<List<Size>> = []) -> BrowserTab {
  (id, ann) = (opened(signed_in("admin"), town), joined("ann"))
  save_draft(ann, id, Plan { districts })
  ann.open_tab("/exercises/{id}/draw")
}

test "the outlook shows a dead end that gets no warning" {
  play(() => {
    tab = tab_on_the_sample()
    for name in ["Old Town", "Market Cross", "St. Brigid", "Union Station"] {
      expect outlook(tab) == "Can be finished"
      tab.click("Add {name}")
    }

    expect not tab.is_visible("Can be finished")
    expect outlook(tab) == "Can't be finished" and tab.count(css(".pocket")) == 0
    expect tab.texts(css(".tile"))[0] == "District 1 20,480 people Within limits"
  })
}

test "a draft with nothing free can't be finished by merging its districts" {
  play(() => {
    tab = tab_on(row_town([20, 30, 10, 50], 50, 70), [[2, 3], [0], [1]])
    expect outlook(tab) == "Can't be finished" and tab.count(css(".pocket")) == 0
  })
}
