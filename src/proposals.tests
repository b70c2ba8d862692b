import test_tabs { css }
import server/scenarios { wait }
import ../share/plan { by_columns, in_threes, in_twos }
import ../share/town { the_row }
import ./account { joined, signed_in }
import ./call_helpers { entered, opened, save_draft, set_deadline }
import ./drafts
import ./exercises
import ./main { play }
import ./people { invited }
import ./results
import ./screen_helpers { add_each, drawing_tab, members, saved_draft }

with scenarios

test "the server refuses an invalid plan, and says why" {
  play(() => {
    (id, ann) = (opened(signed_in("admin")), joined("ann"))
    cases: List<(List<List<Size>>, Text)> = [
      ([], "No district has Ash, Birch, Cedar and 3 more yet."),
      ([[0, 3], [1, 4]], "No district has Cedar and Fern yet."),
      ([[0, 3], [0, 1, 4], [2, 5]], "That plan doesn't fit this map."),
      ([[0, 3], [1, 5], [2, 4]], "District 2 isn't in one piece. District 3 isn't in one piece."),
      ([[0, 1, 2], [3, 4, 5]], "District 2 has too many people."),
    ]

    for (districts, reason) in cases {
      expect ann.send(Server.proposals.submit(id, Plan { districts })) fails e
        and e.message == reason
    }

    expect ann.send(Server.proposals.mine(id)) is none
  })
}

test "a proposal keeps what's filled in, which has to be on the map" {
  play(() => {
    (id, ann) = (opened(signed_in("admin")), joined("ann"))
    helped = Plan { ..by_columns, filled_in: [2, 5] }
    ann.send(Server.proposals.submit(id, helped))
    malformed = Plan { ..by_columns, filled_in: each([6], [2, 2]) }
    expect ann.send(Server.proposals.submit(id, malformed)) fails e
      and e.message == validity.malformed
    expect ann.send(Server.proposals.mine(id))?.plan == helped
  })
}

test "a plan that's far larger than any town is refused before it reaches the store" {
  play(() => {
    (id, ann) = (opened(signed_in("admin")), joined("ann"))
    padded = Plan { districts: by_columns.districts + List.filled(50_000, [5]) }
    expect ann.post_call(Server.proposals.submit(id, padded)).status() == 413
  })
}

test "a proposal stays as it was submitted, until its author withdraws it" {
  play(() => {
    (id, ann, bo) = (opened(signed_in("admin")), joined("ann"), joined("bo"))
    ann.send(Server.proposals.submit(id, by_columns))
    save_draft(ann, id, Plan { districts: [[5]] })
    expect bo.send(Server.proposals.mine(id)) is none
    bo.send(Server.proposals.withdraw(id, Seen.of(by_columns)))
    expect ann.send(Server.proposals.withdraw(id, Seen.of(Plan {}))) fails e
      and e.code == "changed_elsewhere"
    expect ann.send(Server.proposals.mine(id))?.plan == by_columns
    ann.send(Server.proposals.withdraw(id, Seen.of(by_columns)))
    expect ann.send(Server.proposals.mine(id)) is none
  })
}

test "nothing is submitted or withdrawn after a close or a deadline" {
  play(() => {
    (admin, ann) = (signed_in("admin"), joined("ann"))
    id = opened(admin)
    set_deadline(admin, id, Clock.now() + 1h)
    ann.send(Server.proposals.submit(id, by_columns))
    if each(true, false) { wait(1h) } else { admin.send(Server.exercises.close(id)) }
    expect ann.send(Server.proposals.submit(id, by_columns)) fails e
      and e.message.contains("has closed")
    expect ann.send(Server.proposals.withdraw(id, Seen.of(by_columns))) fails e
      and e.message.contains("has closed")
  })
}

test "a commissioner can't submit, and nobody can before an exercise opens" {
  play(() => {
    admin = signed_in("admin")
    expect admin.send(Server.proposals.submit(opened(admin), by_columns)) fails e
      and e.kind is :forbidden
    expect joined("ann").send(Server.proposals.submit(entered(admin), by_columns)) fails e
      and e.kind is :not_found
  })
}

// ## Through the page

test "a resident finishes a map, submits it, tinkers, goes back and withdraws" with test_tabs {
  play(() => {
    (id, ann) = (opened(signed_in("admin")), joined("ann"))
    tab = drawing_tab(ann, id, [[0, 3], [1, 4]])
    expect not tab.is_visible("Submit proposal")
    tab.click("Go on to District 3")
    add_each(tab, ["Cedar", "Fern"])
    tab.click("Submit proposal")
    expect ann.send(Server.proposals.mine(id))?.plan == by_columns
    expect ann.open_tab("/").texts(css(".badge")) == ["Open", "Submitted"]

    tab.click("Add Birch")
    expect tab.has_text(css(".receipt"), "This draft differs from it.")
    expect tab.texts(css(".finish p"))
      == ["District 2 has too few people.", "District 3 has too many people."]
    tab.click("Go back to what I submitted")
    tab.click("Discard my draft")
    expect tab.count(css(".finish")) == 0 and ann.send(Server.drafts.mine(id)).plan == by_columns

    tab.click("Withdraw")
    tab.click("Withdraw it")
    expect tab.is_visible("Submit proposal")
    expect ann.open_tab("/").texts(css(".badge")) == ["Open", "Draft, not submitted"]
  })
}

test "a resident whose proposal arrives just after the close is told so" with test_tabs {
  play(() => {
    admin = signed_in("admin")
    id = opened(admin)
    tab = drawing_tab(joined("ann"), id, by_columns.districts)
    tab.set_network(:late_request(1s))
    tab.click("Submit proposal")
    admin.send(Server.exercises.close(id))
    wait(10s)
    expect tab.has_text(css("body"), "proposals can't be submitted or withdrawn")
    expect tab.count(css(".receipt")) == 0 and not tab.is_visible("Submit proposal")
  })
}

test "a commissioner can finish a map, but isn't offered Submit" with test_tabs {
  play(() => {
    admin = signed_in("admin")
    tab = drawing_tab(admin, opened(admin), by_columns.districts)
    expect tab.is_visible("Your map is complete") and not tab.is_visible("Submit proposal")
  })
}

test "after the close she can still draw, but can't submit or withdraw" with test_tabs {
  play(() => {
    (admin, ann) = (signed_in("admin"), joined("ann"))
    id = opened(admin, the_row())
    ann.send(Server.proposals.submit(id, in_twos))
    admin.send(Server.exercises.close(id))
    tab = drawing_tab(ann, id)
    expect tab.is_visible(
      "Submissions have closed. You can still draw, but nothing more reaches the commission."
    )

    add_each(tab, ["A", "B", "C"])
    tab.click("Go on to District 2")
    add_each(tab, ["D", "E", "F"])
    tab.reload()
    expect saved_draft(tab) == in_threes and members(tab) == ["D", "E", "F"]
    expect tab.texts(css(".finish p")) == ["This exercise has closed, so it can't be submitted."]
    expect tab.count(css(".receipt")) == 1 and not tab.is_visible("Withdraw")
    expect ann.send(Server.proposals.mine(id))?.plan == in_twos
  })
}

test "a resident who is made a commissioner is counted until she withdraws" with test_tabs {
  play(() => {
    (admin, (ann, ann_id)) = (signed_in("admin"), invited("ann"))
    id = opened(admin, the_row())
    ann.send(Server.proposals.submit(id, in_twos))
    admin.send(Server.people.set_role(ann_id, :commissioner))
    expect admin.send(Server.results.tallies(id)).residents == 1
    tab = drawing_tab(ann, id)
    for label in ["Withdraw", "Withdraw it"] { tab.click(label) }
    expect admin.send(Server.results.tallies(id)).residents == 0
  })
}
