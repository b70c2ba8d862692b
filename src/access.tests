import calls { Edit, Seen }
import server/access_test { Customer }
import server/scenarios { TestClient, anonymous }
import server/two_worlds
import ../share/entries { Entry }
import ../share/plan { Plan, by_columns }
import ../share/town { six_blocks }
import ./account { joined, signed_in }
import ./call_helpers { entered, opened, save_draft, seen_town }
import ./drafts
import ./exercises
import ./main { play }
import ./people { invited }
import ./proposals
import ./setup
import ./corrections

// This fails if a user can see or change what's another's, or use what's only for commissioners. It
// finds each export by itself.
test "each route keeps users apart" with scenarios {
  set_time_limit(5m)
  access_test.run(play_with_an_exercise, set_up_users, [
    :shared("/_calls/account/join"),
    :shared("/_calls/reset/*"),
    :shared("/_calls/exercises/list"),
    :shared("/_calls/exercises/get"),
    :shared_input("/_calls/drafts/*", "id"),  // That's an exercise's id, which everyone uses.
    :shared_input("/_calls/proposals/*", "id"),
  ])
}

// The test above lets a `:shared` route send anything. This one plays a scene twice, changing only
// a secret, and fails if any route then sends an outsider something different.
test "only commissioners can tell what a resident's email address is" with scenarios {
  set_time_limit(5m)
  two_worlds.run(play, worlds => {
    (admin, (bo, _)) = (signed_in("admin"), invited("bo"))
    _ = worlds.secretly_either(
      owner: admin,
      outsiders: [bo, anonymous()],
      () => admin.post_call(Server.people.invite("Ann", "ann@example.com", :resident)),
      () => admin.post_call(Server.people.invite("Ann", "amy@example.com", :resident)),
    )

    try_awkward_calls(bo, admin)
  })
}

test "nobody can tell that Ann has a draft, not even an admin" with scenarios {
  set_time_limit(5m)
  two_worlds.run(play, worlds => {
    (admin, ann, bo) = (signed_in("admin"), invited("ann").0, joined("bo"))
    id = opened(admin)
    _ = worlds.secretly(
      owner: ann,
      outsiders: [admin, bo, anonymous()],
      () => ann.post_call(Server.drafts.save(id, Seen.of(Plan {}), by_columns)),
    )

    // This takes a district of hers over the limit.
    admin.send(Server.corrections.correct(id, 0, Seen.of(0), 26, accepts_no_plan: true))
    try_awkward_calls(admin, admin)
  })
}

test "no other resident can tell that Ann has submitted" with scenarios {
  set_time_limit(5m)
  two_worlds.run(play, worlds => {
    (admin, ann, bo) = (signed_in("admin"), invited("ann").0, joined("bo"))
    id = opened(admin)
    _ = worlds.secretly(
      owner: ann,
      outsiders: [bo, anonymous()],
      () => ann.post_call(Server.proposals.submit(id, by_columns)),
    )

    bo.send(Server.proposals.submit(id, by_columns))
    try_awkward_calls(bo, admin)
  })
}

// Sends the calls whose arguments two_worlds can't make up, so that it compares their replies too.
fn try_awkward_calls(outsider: TestClient, admin: TestClient) {
  (id, ash) = (entered(admin), Entry(six_blocks(), 0))
  _ = outsider.post_call(Server.setup.update(id, "Ash", Edit.of(ash, ash)))
  _ = outsider.post_call(Server.setup.remove(id, Seen.of(ash)))
  _ = outsider.post_call(Server.setup.paste(id, "Oak, 5, Elm"))
  _ = outsider.post_call(Server.exercises.open(id, seen_town(admin, id)))
  _ = outsider.post_call(Server.corrections.correct(id, 0, Seen.of(0), 12))
}

// List what a lower role may use after `except`, so that a route that's added later is refused too.
const only_for_admins = """
  /_calls/people/* except /_calls/people/list /_calls/people/invite /_calls/people/withdraw
  /_calls/people/set_disabled
  """

// Users have to work on the same exercise, or there would be nobody for a draft to leak to.
fn play_with_an_exercise(scene: fn()) {
  play(() => {
    _ = opened(signed_in("admin"))
    scene()
  })
}

// This is called for each of two users, on one server. If the test can't make an export work, it
// prints a line to add here, and a release waits for that.
fn set_up_users(name: Str) -> Customer {
  (user, signed_out, admin) = (joined(name), joined("old-{name}"), signed_in("admin"))
  expect signed_out.post("/_calls/sign_out", "").status() == 204
  ((clerk, _), (leaver, leaver_id)) =
    (invited("clerk-{name}", :commissioner), invited("left-{name}", :commissioner))
  shared_id = user.send(Server.exercises.list()).reversed()[0].exercise.id  // That's the oldest.
  user.send(Server.drafts.save(shared_id, Seen.of(Plan {}), by_columns))
  _ = user.send(Server.drafts.mine(shared_id))
  id = opened(admin)
  save_draft(user, id, by_columns)
  user.send(Server.proposals.submit(id, by_columns))
  _ = user.send(Server.proposals.mine(id))
  Customer {
    people: [user],
    staff: [copy admin, copy clerk],  // They may see every user's data.
    staff_only: [
      "/_calls/people/*",
      "/_calls/exercises/* except /_calls/exercises/list /_calls/exercises/get",
      "/_calls/corrections/*",
      "/_calls/results/*",
      "/_calls/setup/*",
    ],
    refused: [(signed_out, "/_calls/account/my_name"), (clerk, only_for_admins)],
    leavers: [(leaver, admin.new_call(Server.people.set_disabled(leaver_id, true)))],
  }
}
