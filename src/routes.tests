import calls { Seen }
import server/scenarios
import ../share/limits { Limits }
import ../share/plan { Plan }
import ../share/town { max_neighborhoods }
import ./account { joined, signed_in }
import ./call_helpers { seen_town }
import ./exercises
import ./main { play }

with scenarios

test "no change that a resident can ask for takes a large request" {
  play(() => {
    (ann, padded) = (joined("ann"), "\{{" ".repeat(70_000)}}")
    exports = """
      drafts/save proposals/submit proposals/withdraw reset/send_link reset/set_password
      account/join account/sign_in account/change_password
      """
    for name in exports.words() { expect ann.post("/_calls/{name}", padded).status() == 413 }
  })
}

test "the longest plan that fits any town can be saved, submitted and withdrawn" {
  set_time_limit(2m)
  play(() => {
    (admin, ann) = (signed_in("admin"), joined("ann"))
    id = admin.send(Server.exercises.create("Wards", Limits { smallest: 1, largest: 1 }))
    rows = List.filled_by(max_neighborhoods, place => "Block {place}, 1")
    _ = admin.send(Server.setup.paste(id, rows.join("\n")))
    admin.send(Server.exercises.open(id, seen_town(admin, id)))

    plan = Plan { districts: List.filled_by(max_neighborhoods, place => [place]) }
    for seen in [Plan {}, plan] { ann.send(Server.drafts.save(id, Seen.of(seen), plan)) }
    ann.send(Server.proposals.submit(id, plan))
    ann.send(Server.proposals.withdraw(id, Seen.of(plan)))
  })
}
