import server/scenarios { TestClient, kill, start }
import ../share/plan { by_columns }
import ./account { joined, signed_in }
import ./exercises { opened }
import ./main { play }
import ./setup { entered }

pub fn save_draft(author: TestClient, id: Str, plan: Plan) {
  author.send(Server.drafts.save(id, Seen.of(author.send(Server.drafts.mine(id))), plan))
}

test "each person has their own draft of each exercise, which outlasts a restart" with scenarios {
  play(() => {
    (admin, ann, bo) = (signed_in("admin"), joined("ann"), joined("bo"))
    (id, other_id) = (opened(admin), opened(admin))
    save_draft(ann, id, by_columns)
    save_draft(bo, id, Plan { districts: [[5]] })
    kill()
    start([])
    expect ann.send(Server.drafts.mine(id)) == by_columns
    expect bo.send(Server.drafts.mine(id)) == Plan { districts: [[5]] }
    expect ann.send(Server.drafts.mine(other_id)) == Plan {}
    expect admin.send(Server.drafts.mine(id)) == Plan {}
  })
}

test "a draft is refused if it's behind, doesn't fit, or is of a map that may still change"
    with scenarios {
  play(() => {
    (admin, ann) = (signed_in("admin"), joined("ann"))
    id = opened(admin)
    save_draft(ann, id, by_columns)
    behind = Server.drafts.save(id, Seen.of(Plan {}), Plan { districts: [[5]] })
    expect ann.send(behind) fails e and e.message.contains("another window")
    expect save_draft(ann, id, Plan { districts: [[6]] }) fails e
      and e.message == validity.malformed
    expect save_draft(admin, entered(admin), by_columns) fails e
      and e.message.contains("hasn't been opened")
    expect ann.send(Server.drafts.mine(id)) == by_columns
  })
}
