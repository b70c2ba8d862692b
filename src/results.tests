import calls { Seen }
import tasks
import test_tabs { BrowserTab, css }
import server/scenarios {
  TestClient, anonymous, as_user, becomes_true, checkpoint, kill, start, wait,
}
import ../share/limits { Limits }
import ../share/plan { by_columns, in_threes, in_twos }
import ../share/town { row_town, six_blocks, the_row }
import ./account { code_mailed_to, joined, mailed_code, signed_in }
import ./call_helpers { correct_now, opened, save_draft, seen_town }
import ./exercises
import ./main { play }
import ./people { id_of, invited }
import ./proposals
import ./reset
import ./screen_helpers { add_each, drawing_tab, filled_in, finish }

with scenarios

const lopsided = Plan { districts: [[0, 1, 3], [2, 4, 5]] }

// Opens a town whose limits allow `by_columns`, `in_threes` and `lopsided`.
fn roomy_exercise(admin: TestClient) -> Text {
  opened(admin, six_blocks(Limits { smallest: 50, largest: 120 }))
}

test "only a resident's latest proposal counts, and no draft or other exercise does" {
  play(() => {
    (admin, ann, bo) = (signed_in("admin"), joined("ann"), joined("bo"))
    (id, other_id) = (roomy_exercise(admin), roomy_exercise(admin))
    for plan in [by_columns, lopsided, in_threes] { ann.send(Server.proposals.submit(id, plan)) }
    save_draft(bo, id, by_columns)
    bo.send(Server.proposals.submit(other_id, by_columns))
    counted = admin.send(Server.results.tallies(id))
    expect counted.residents == 1 and counted.together[0] == [1, 1, 1, 0, 0, 0]
    expect admin.send(Server.results.summaries(id)).map(it => it.populations) == [[60, 120]]

    ann.send(Server.proposals.withdraw(id, Seen.of(in_threes)))
    expect admin.send(Server.results.tallies(id)).residents == 0
  })
}

test "someone who is invited at an address with a plus sign submits, and is counted" {
  play(() => {
    (cy, _) = invited("cy", :commissioner)
    (id, since) = (opened(cy), checkpoint())
    cy.send(Server.people.invite("Bo", "bo+ward@example.com", :resident))
    anonymous().send(Server.reset.set_password(mailed_code("bo+ward", since), "a-password"))
    signed_in("bo+ward").send(Server.proposals.submit(id, by_columns))
    expect cy.send(Server.results.tallies(id)).residents == 1
  })
}

test "someone who is invited at an address outside ASCII submits, and is counted" {
  play(() => {
    admin = signed_in("admin")
    (address, as_mailed) = each(
      ("zoë@example.com", "zoë@example.com"),
      ("ann@münchen.example", "ann@xn--mnchen-3ya.example"),
    )
    (id, since) = (opened(admin), checkpoint())
    admin.send(Server.people.invite("Zoë", address, :resident))
    anonymous().send(Server.reset.set_password(code_mailed_to(as_mailed, since), "a-password"))
    login = anonymous().post_call(Server.account.sign_in(address, "a-password"))
    as_user("zoe").with_login(login).send(Server.proposals.submit(id, by_columns))
    expect admin.send(Server.results.tallies(id)).residents == 1
  })
}

test "residents who each submit several times at once count once each" {
  play(() => {
    (admin, residents) = (signed_in("admin"), ["ann", "bo"].map(name => joined(name)))
    (id, plans) = (roomy_exercise(admin), [by_columns, lopsided, in_threes])
    simulate(only: [], () => {
      _ = tasks.map_index(
        6,
        i => residents[i % 2].post_call(Server.proposals.submit(id, plans[i % 3])),
      )
    })

    counted = admin.send(Server.results.tallies(id))
    expect counted.residents == 2 and counted.together[0][0] == 2
  })
}

test "a resubmission counts once, even if the server crashes or its disk fails" {
  play(() => {
    (admin, ann) = (signed_in("admin"), joined("ann"))
    id = roomy_exercise(admin)
    ann.send(Server.proposals.submit(id, by_columns))
    same_call = ann.with_header("idempotency-key", "resubmission")
    _ = simulate(() => same_call.post_call(Server.proposals.submit(id, in_threes)))
    same_call.send(Server.proposals.submit(id, in_threes))
    expect admin.send(Server.results.tallies(id)).together[0] == [1, 1, 1, 0, 0, 0]
  })
}

test "a proposal is listed but not counted while its account is disabled" {
  play(() => {
    (admin, (ann, ann_id)) = (signed_in("admin"), invited("ann"))
    id = roomy_exercise(admin)
    ann.send(Server.proposals.submit(id, in_threes))
    admin.send(Server.people.set_disabled(ann_id, true))
    expect admin.send(Server.results.tallies(id)).residents == 0
    expect admin.send(Server.results.summaries(id)).map(it => it.is_counted) == [false]
    admin.send(Server.people.set_disabled(ann_id, false))
    expect admin.send(Server.results.tallies(id)).residents == 1
  })
}

test "the tallies and the accounts agree after commissioners disable and enable at once" {
  play(() => {
    (admin, (ann, ann_id)) = (signed_in("admin"), invited("ann"))
    id = roomy_exercise(admin)
    ann.send(Server.proposals.submit(id, by_columns))
    statuses = simulate(only: [], () => {
      tasks.map_index(3, i => match i {
        0 => ann.post_call(Server.proposals.submit(id, in_threes)).status()
        else => admin.post_call(Server.people.set_disabled(ann_id, i == 1)).status()
      })
    })

    expect statuses[0] is 200 | 401 and statuses[1] == 200 and statuses[2] == 200
    saved = if statuses[0] == 200 { in_threes } else { by_columns }
    expect admin.send(Server.results.plan_by(id, ann_id)) == saved
    is_disabled = admin.send(Server.people.list()).any(it => it.is_disabled)
    expect admin.send(Server.results.tallies(id)).residents == if is_disabled { 0 } else { 1 }
  })
}

test "someone who was disabled before she accepted counts once she's let in" {
  play(() => {
    admin = signed_in("admin")
    admin.send(Server.people.invite("ann", "ann@example.com", :resident))
    ann_id = id_of(admin, "ann")
    admin.send(Server.people.set_disabled(ann_id, true))
    expect admin.send(Server.people.invite("ann", "ann@example.com", :resident)) fails
    if each(true, false) {
      admin.send(Server.people.withdraw(ann_id))
    } else {
      admin.send(Server.people.set_disabled(ann_id, false))
    }

    id = roomy_exercise(admin)
    invited("ann").0.send(Server.proposals.submit(id, in_threes))
    expect admin.send(Server.results.tallies(id)).residents == 1
  })
}

test "residents and visitors can't see the results" {
  play(() => {
    (id, (ann, ann_id), bo) = (roomy_exercise(signed_in("admin")), invited("ann"), joined("bo"))
    ann.send(Server.proposals.submit(id, in_threes))
    expect bo.send(Server.results.tallies(id)) fails e and e.kind is :forbidden
    expect bo.send(Server.results.summaries(id)) fails e and e.kind is :forbidden
    expect bo.send(Server.results.plan_by(id, ann_id)) fails e and e.kind is :forbidden
    expect anonymous().send(Server.results.tallies(id)) fails e and e.kind is :signed_out
  })
}

// ## Against a plain model

type Resident = ann | bo
type Layout = columns | rows | uneven | helped | left_to_the_app

table Layout.plan(self) -> Plan {
  :columns         => by_columns
  :rows            => in_threes
  :uneven          => lopsided
  :helped          => Plan { ..in_threes, filled_in: [2, 4, 5] }
  :left_to_the_app => Plan { ..by_columns, filled_in: [0, 1, 2, 3, 4, 5] }
}

// A figure for Ash, which begins with 10 people. Some of the layouts don't fit each of these.
table Figure | people: Int {
  few        | 0
  more       | 56
  many       | 75
  too_many   | 121
}

fn fits(plan: Plan, populations: [Int]) -> Bool {
  plan.districts.all(places => 50 <= places.sum(place => populations[place]) <= 120)
}

type Action =
  | submit(Resident, Layout)
  | draw(Resident, Layout)
  | withdraw(Resident)
  | set_disabled(Resident, Bool)
  | set_open(Bool)
  | correct(Figure)
  | crash

type Actions = List<Action> where it.size <= 16

test "the tallies agree with a plain list of who last submitted what" (actions: Actions) {
  set_time_limit(2m)
  play(() => {
    (admin, ids) = (signed_in("admin"), Resident.all.map(who => invited(who.name).1))
    id = roomy_exercise(admin)
    var clients = Resident.all.map(who => signed_in(who.name))
    var latest = Map<Resident, Plan>(), disabled = Set<Resident>(), is_open = true
    var populations: List<Int> = [10, 20, 30, 45, 40, 35], corrections = 0
    for action in actions {
      match action {
        :submit(who, layout) => {
          reply = clients[Int(who)].post_call(Server.proposals.submit(id, layout.plan()))
          expect (reply.status() == 200)
            == (is_open and not disabled.has(who) and fits(layout.plan(), populations))
          if reply.status() == 200 { latest[who] = layout.plan() }
        }
        :draw(who, layout) => if not disabled.has(who) {
          save_draft(clients[Int(who)], id, layout.plan())
        }
        :withdraw(who) => if latest.get(who) is some(plan) {
          reply = clients[Int(who)].post_call(Server.proposals.withdraw(id, Seen.of(plan)))
          expect (reply.status() == 200) == (is_open and not disabled.has(who))
          if reply.status() == 200 { _ = latest.swap_remove(who) }
        }
        :set_disabled(who, is_disabled) => {
          admin.send(Server.people.set_disabled(ids[Int(who)], is_disabled))
          if is_disabled {
            _ = disabled.add(who)
          } else {
            _ = disabled.swap_remove(who)
            clients[Int(who)] = signed_in(who.name)
          }
        }
        :set_open(is_opening) => {
          admin.send(
            if is_opening {
              Server.exercises.open(id, seen_town(admin, id))
            } else {
              Server.exercises.close(id)
            }
          )
          is_open = is_opening
        }
        :correct(figure) => {
          corrected = [figure.people] + populations[1..]
          if is_open and figure.people <= 120 and latest.all((_, plan) => fits(plan, corrected)) {
            correct_now(admin, id, 0, figure.people)
            if corrected != populations { corrections += 1 }
            populations = corrected
          } else {
            expect correct_now(admin, id, 0, figure.people) fails e and e.kind is :invalid
          }

          exercise = admin.send(Server.exercises.get(id))
          expect exercise.town.neighborhoods.map(it => Int(it.population)) == populations
          expect exercise.corrections.size == corrections
        }
        :crash => {
          kill()
          start([])
        }
      }

      plans =
        Resident.all.filter(who => not disabled.has(who)).filter_map(who => copy latest.get(who))
      together = List.filled_by(6, a => List.filled_by(6, b => {
        chose_both = plans.filter(plan => [a, b].all(it => not plan.filled_in.has(it)))
        Int(chose_both.count(plan => plan.district_of(a) == plan.district_of(b)))
      }))

      with_a_say = List.filled_by(6, a => List.filled_by(6, b => {
        Int(plans.count(plan => [a, b].any(it => not plan.filled_in.has(it))))
      }))

      expect admin.send(Server.results.tallies(id))
        == Tallies { residents: plans.size, together, with_a_say }
      (people, listed) =
        (admin.send(Server.people.list()), admin.send(Server.results.summaries(id)))
      expect listed.size == latest.size
      for row in listed {
        expect row.populations.all(count => 50 <= count <= 120)
        expect people.any(it => it.id == row.author_id and it.is_disabled != row.is_counted)
      }
    }
  })
}

// ## Through the page

// Ann draws columns, Bo draws rows, and Cy, who is last, draws the lopsided plan.
fn exercise_with_three_proposals(admin: TestClient) -> Text {
  id = roomy_exercise(admin)
  for (name, plan) in [("Ann", by_columns), ("Bo", in_threes), ("Cy", lopsided)] {
    joined(name).send(Server.proposals.submit(id, plan))
    wait(1m)
  }

  id
}

test "a commissioner sees the pairs, the groups, and one neighborhood's partners" with test_tabs {
  play(() => {
    admin = signed_in("admin")
    _ = exercise_with_three_proposals(admin)
    tab = admin.open_tab("/")
    tab.click("Wards")
    expect tab.is_visible("3 residents counted") and tab.count(css("tbody tr")) == 11
    expect tab.texts(css("tbody tr:first-child > *")) == ["Ash", "Birch", "Yes", "2 of 3", "66%"]
    expect tab.texts(css("tbody tr:last-child > *")) == ["Dale", "Fern", "No", "1 of 3", "33%"]
    tab.click("Download")
    expect tab.downloads()[0].body.contains("Ash,Birch,Yes,2,66,3")

    expect tab.is_visible("No two neighborhoods are kept together that often.")
    tab.type("Least share", "65")
    expect tab.texts(css(".findings li"))
      == ["Group 1 Ash, Birch at least 2 residents", "Group 2 Cedar, Fern at least 2 residents"]
    expect tab.texts(css(".map text"))
      == ["Ash Group 1", "Birch Group 1", "Cedar Group 2", "Dale", "Elm", "Fern Group 2"]

    tab.type("Look at", "Ash")
    expect tab.texts(css(".findings li"))
      == ["Birch 66% 2 of 3", "Dale 66% 2 of 3", "Cedar 33% 1 of 3"]
    expect tab.texts(css(".map text"))
      == ["Ash", "Birch 66%", "Cedar 33%", "Dale 66%", "Elm", "Fern"]
    tab.click(css("[data-name=Fern]"))
    expect tab.texts(css(".findings li"))
      == ["Cedar 66% 2 of 3", "Elm 66% 2 of 3", "Dale 33% 1 of 3"]
  })
}

test "the results follow proposals as they come in, and a resident can't open them" with test_tabs {
  play(() => {
    (admin, ann) = (signed_in("admin"), joined("ann"))
    id = roomy_exercise(admin)
    tab = admin.open_tab("/exercises/{id}/results")
    expect tab.is_visible("Nothing to count yet")
    ann.send(Server.proposals.submit(id, in_threes))
    expect becomes_true(5s, () => tab.is_visible("1 resident counted"))
    expect ann.open_tab(tab.address()).is_visible("See the exercises")
  })
}

test "a commissioner goes through the proposals, starting with the newest" with test_tabs {
  play(() => {
    admin = signed_in("admin")
    expect admin.open_tab("/exercises/{roomy_exercise(admin)}/proposals")
      .is_visible("No proposals yet")
    id = exercise_with_three_proposals(admin)
    admin.send(
      Server.people.set_disabled(admin.send(Server.results.summaries(id))[1].author_id, true)
    )
    tab = admin.open_tab("/exercises/{id}/results")
    tab.click("Proposals")
    expect tab.texts(css("tbody tr > *"))
      == ["Cy", "2", "30", "0", "Bo (not counted)", "2", "60", "0", "Ann", "3", "10", "0"]
    expect tab.is_visible("Cy's proposal")
    expect tab.texts(css(".proposal li"))
      == ["District 1 Ash, Birch, Dale 75 people", "District 2 Cedar, Elm, Fern 105 people"]

    tab.click("Ann")
    expect tab.is_visible("Ann's proposal")
    expect tab.texts(css(".map .note"))
      == ["D1 · 10", "D2 · 20", "D3 · 30", "D1 · 45", "D2 · 40", "D3 · 35"]
  })
}

const with_ends_alone = Plan { districts: [[0], [1, 2], [3, 4], [5]] }

test "a tie goes to the neighborhoods that were entered first, whoever submitted first"
    with test_tabs {
  play(() => {
    admin = signed_in("admin")
    id = opened(admin, the_row(smallest: 10))
    joined("bo").send(Server.proposals.submit(id, with_ends_alone))
    joined("ann").send(Server.proposals.submit(id, in_twos))
    tab = admin.open_tab("/exercises/{id}/results")
    tab.type("Least share", "50")
    expect tab.texts(css(".findings li")) == [
      "Group 1 A, B at least 1 resident",
      "Group 2 C, D at least 1 resident",
      "Group 3 E, F at least 1 resident",
    ]

    tab.type("Look at", "C")
    expect tab.texts(css(".findings li")) == ["B 50% 1 of 2", "D 50% 1 of 2"]
  })
}

test "a neighborhood is only said to be alone by choice if nothing was filled in" with test_tabs {
  play(() => {
    (admin, bo) = (signed_in("admin"), joined("bo"))
    id = opened(admin, the_row(smallest: 10))
    bo.send(Server.proposals.submit(id, with_ends_alone))
    tab = admin.open_tab("/exercises/{id}/results")
    tab.type("Look at", "A")
    expect tab.is_visible("Everyone gives A a district of its own.")
    bo.send(Server.proposals.submit(id, Plan { ..with_ends_alone, filled_in: [5] }))
    expect becomes_true(
      5s,
      () => tab.is_visible("Nobody has chosen to keep A with another neighborhood."),
    )
  })
}

// ## What was filled in

// A to F are in a row. Ann has drawn them in threes by herself, and Bo in twos.
fn street_of_six(admin: TestClient) -> Text {
  id = opened(admin, the_row())
  joined("ann").send(Server.proposals.submit(id, in_threes))
  joined("bo").send(Server.proposals.submit(id, in_twos))
  id
}

// Someone draws one district, has the rest finished, and submits. This returns her tab.
fn submitted_with_help(name: Str, id: Str, district: [Str]) -> BrowserTab {
  tab = drawing_tab(joined(name), id)
  add_each(tab, district)
  finish(tab)
  tab.click("Submit proposal")
  tab
}

fn table_rows(tab: BrowserTab) -> List<Text> {
  tab.texts(css("tbody tr > *")).chunks(5).map(cells => cells.join(" "))
}

test "every view of a share is out of those with a say" with test_tabs {
  play(() => {
    admin = signed_in("admin")
    id = street_of_six(admin)
    _ = submitted_with_help("cy", id, ["B", "C"])
    _ = submitted_with_help("di", id, ["C", "D"])
    tab = admin.open_tab("/exercises/{id}/results")
    expect tab.is_visible("4 residents counted")
    expect table_rows(tab) == [
      "E F Yes 2 of 2 100%", "A B Yes 2 of 3 66%", "B C Yes 2 of 4 50%", "C D Yes 2 of 4 50%",
      "D E Yes 1 of 3 33%", "D F No 1 of 3 33%", "A C No 1 of 4 25%",
    ]

    tab.click("Download")
    expect tab.downloads()[0].text().lines()[1..3] == ["E,F,Yes,2,100,2", "A,B,Yes,2,66,3"]
    expect tab.texts(css(".findings li")) == ["Group 1 E, F at least 2 residents"]
    tab.type("Look at", "E")
    expect tab.texts(css(".findings li")) == ["F 100% 2 of 2", "D 33% 1 of 3"]
    expect tab.texts(css(".map text")) == ["A", "B", "C", "D 33%", "E", "F 100%"]
  })
}

test "groups, shares and the download say how many residents they rest on" with test_tabs {
  play(() => {
    admin = signed_in("admin")
    id = opened(admin, the_row())
    joined("bo").send(Server.proposals.submit(id, in_twos))
    _ = submitted_with_help("di", id, ["C", "D"])
    tab = admin.open_tab("/exercises/{id}/results")
    expect tab.texts(css(".findings li")) == [
      "Group 1 A, B at least 1 resident",
      "Group 2 C, D at least 2 residents",
      "Group 3 E, F at least 1 resident",
    ]

    tab.type("Look at", "A")
    expect tab.texts(css(".findings li")) == ["B 100% 1 of 1"]
    tab.click("Download")
    lines = tab.downloads()[0].text().lines()
    expect lines[0].ends_with("Neighborhood,Kept with,Bordering,Residents,Percent,With a say")
    expect lines[1..] == ["C,D,Yes,2,100,2", "A,B,Yes,1,100,1", "E,F,Yes,1,100,1"]
  })
}

test "a proposal that's all filled in is counted, and gives no pair a share" with test_tabs {
  play(() => {
    admin = signed_in("admin")
    id = opened(admin, row_town([10, 10], 10, 20))
    joined("ann").send(Server.proposals.submit(id, Plan { districts: [[0, 1]], filled_in: [0, 1] }))
    tab = admin.open_tab("/exercises/{id}/results")
    expect tab.is_visible("1 resident counted") and tab.count(css(".share")) == 0
    expect tab.is_visible("No two neighborhoods are kept together that often.")
    tab.type("Look at", "A")
    expect tab.is_visible("Nobody has chosen to keep A with another neighborhood.")
    expect tab.is_visible("It has no share with B, since nobody has a say.")
    expect tab.texts(css(".map text")) == ["A", "B No share"]
  })
}

test "a commissioner sees which neighborhoods were filled in, and how many" with test_tabs {
  play(() => {
    admin = signed_in("admin")
    id = street_of_six(admin)
    _ = submitted_with_help("cy", id, ["B", "C"])
    tab = admin.open_tab("/exercises/{id}/proposals")
    expect tab.texts(css("tbody tr > :last-child")) == ["4", "0", "0"] and filled_in(tab) == 4
    expect tab.texts(css(".proposal li small"))
      == ["A (filled in), B, C", "D (filled in), E (filled in), F (filled in)"]
    tab.click("ann")
    expect filled_in(tab) == 0
  })
}

test "what she keeps as hers counts once she resubmits" with test_tabs {
  play(() => {
    admin = signed_in("admin")
    id = street_of_six(admin)
    cy = submitted_with_help("cy", id, ["B", "C"])
    _ = submitted_with_help("di", id, ["C", "D"])
    before = admin.send(Server.results.tallies(id))
    cy.click("Keep as mine")
    expect filled_in(cy) == 3 and admin.send(Server.results.tallies(id)) == before

    cy.click("Replace my proposal")
    tab = admin.open_tab("/exercises/{id}/results")
    expect tab.is_visible("4 residents counted")
    expect table_rows(tab).has("A B Yes 3 of 3 100%") and table_rows(tab).has("A C No 2 of 4 50%")

    for name in ["ann", "bo"] {
      admin.send(Server.people.set_disabled(id_of(admin, name), true))
    }

    tab.reload()
    expect tab.is_visible("2 residents counted") and table_rows(tab)[0] == "A B Yes 1 of 1 100%"
    expect tab.texts(css(".findings li")) == ["Group 1 A, B at least 1 resident"]
    tab.type("Look at", "E")
    expect tab.is_visible("It has no share with F, since nobody has a say.")
  })
}
