import test_tabs { css, open_tab }
import server/scenarios
import ./account { join_by_form, joined, signed_in }
import ./main { play }

test "a commissioner starts an exercise, which residents can't see yet" with scenarios, test_tabs {
  play(() => {
    tab = signed_in("admin").open_tab("/")
    tab.click("New exercise")
    tab.type("Title", "Council wards")
    tab.type("Smallest district", "1200")
    tab.type("Largest district", "900")
    tab.click("Create")
    expect tab.is_visible("The smallest district can't be larger than the largest.")
    tab.type("Largest district", "1500")
    tab.click("Create")
    tab.visit("/")
    expect tab.texts(css(".exercise h2")) == ["Council wards"]
    expect joined("ann").send(Server.exercises.list()).is_empty()
  })
}

test "a resident can't start an exercise" with scenarios, test_tabs {
  play(() => {
    tab = open_tab("/")
    join_by_form(tab, "ann")
    expect tab.is_visible("Nothing to draw yet") and not tab.is_visible("New exercise")
    creating = Server.exercises.create("Mine", Limits { smallest: 1, largest: 2 })
    expect signed_in("ann").send(creating) fails e and e.kind is :forbidden
  })
}
